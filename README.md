# You Can Let Go Now

A couple has stopped speaking halfway through some very odd furniture. You hold a wobbly frame of
pinned bars while your partner adds one brace after another. Some braces stiffen it, and some only
double up on a part that was already firm. Let go at the first moment that it can stand alone.

It's a web page of HTML and SVG, written in Stet. Stet's pages are experimental, and this one has
been tried only in Chromium.

    stet run --watch                  # serves it at http://127.0.0.1:8080
    stet prove --thorough
    stet test --thorough --scripts    # needs Node 22.15 or later, and Chromium
    stet release                      # writes the site to site/dist

## How to play

Press and hold the yellow button, or Space, and let go when the frame is rigid. A bar counts once it
has landed and turned dark blue.

| You let go | Too soon | On the decisive bar | 1 bar late | 2 late | 3 late | 4 late |
|-|-|-|-|-|-|-|
| Points | 0 | 100 | 60 | 35 | 20 | 10 |

- An evening has seven pieces. The first shades its firm parts and counts down its *wobbles*, which
  are the independent ways that it can move. The aids then fall away, and the last piece has none.
- After each verdict, pick a bar's number to see the frame just after it, swaying if it still could.
- The score decides what your partner finally says. The receipt copies a link with your order
  number, which brings a friend the same furniture and the same bars.
- **Slower** doubles the time for each bar, at no cost in points. That setting, Mute and your best
  score are kept in the browser. An unfinished evening never counts toward the best score.
- Leaving the window pauses the hold, and the bar that was on its way starts over. A quick click
  isn't judged, at the start or after a pause, so to let go after a pause, hold for a moment first.
  The frame stays in view meanwhile, since nobody is ranked and time to think does no harm.
- All of a fall shows. The view widens smoothly for one that would leave it, stays still for one
  that fits, and is back as usual for the next piece. Each portrait shows its whole piece,
  undistorted, and each silhouette stays within its own place on the strip.
- **Start over** asks first, and then orders new furniture. It can't be used while you have hold,
  but it can during a pause.

### Why a bar did nothing

In any replay, picking a bar that doubled up, or was one too many, lights the bars that already held
its ends, and dims the rest but for the picked one. Other bars light nothing.

- The lit bars come only from the frame's own and the earlier braces that took out a wobble. With the
  feet pinned, they're enough to make the picked bar redundant, and none can be spared.
- The sentence names the lit braces by number, and counts the frame's own.
- The bars' numbers are in type of at least 11 pixels, and none covers another, even on a heap. One
  that has no room on its bar is lifted, on a string.

### The workshop

**Practice** opens the workshop, except during a hold. It begins with the evening's piece from another
order, that piece's usual aids, and Hold. **Try it again,** on a verdict or a line of the receipt,
opens it with that very frame and its bars. You can choose any piece, any level of aid, and either way
to play.

- **Hold** is the evening's game, but its verdict shows no points, since none are earned.
- **Bar by bar** has no clock. The next bar shows in place, dashed, and you call Helps, Doubles up or
  Makes it rigid, by its button or by H, D or R. Only the replay's label is right, so "Helps" is wrong
  for the decisive bar. The bar lands, and the answer stays until you ask for the next bar, by its
  button or by N. The round ends on the decisive bar, with your right and wrong calls and the replay.
  Next bar then leaves a gap, where a tap does nothing, and the other buttons stay where they were.
- Until a call, the aids describe the frame without that bar. Only the aids tell the wobbles left, so
  the frame keeps still unless they include its wobble.
- **Same again,** or a change of aids or way, restarts the same frame. **Another,** or a change of
  piece, brings one from an order that's neither the evening's nor the last one's. The aids and the
  way stay as you chose them. All of these work at any time but during a hold.
- The workshop never shows a frame that the open evening has yet to let go.
- **Back to the evening** works except during a hold, and returns to where you were. So does a reload,
  since practice isn't kept. A verdict that was on its way still comes meanwhile.
- Practice never changes the evening, the kept evening or the best score. Slower and Mute are shared.

### A link to one frame

**Copy link,** in the workshop, works except during a hold, and leaves the round as it is. If the
browser won't copy, the page shows the link in a notice, as it does for the receipt's. From 320 pixels
wide, the whole link and the notice's × are on the screen, and a link that's more than a screenful
scrolls. The link is the page's address with just these four parts:

    ?practice=3&piece=5&aids=1&way=hold

| Part | | If it's missing or unreadable |
|-|-|-|
| `practice` | The order that the frame comes from, 1 to 99999 | Without it, this is no link. Otherwise it's damaged |
| `piece` | Its place in an evening, 1 to 7 | The link is damaged |
| `aids` | From 1, Every aid, to 4, No aids | The piece's usual aids |
| `way` | `hold`, or `bars` for Bar by bar | Hold |

- The link opens the workshop with the very frame that it was copied from, with the same bars in the
  same order, and those aids and that way. It starts afresh, with no calls and no result.
- Behind it is the evening that the address would open without those parts. The address then keeps
  just its `order`, if it had one, so a reload goes to that evening, as Back to the evening does.
- A damaged link opens the evening instead, and says so once.
- **So does a link to a frame that this evening has yet to let go,** since the workshop never shows
  one. The page says which piece to finish, and the link works after that. That can happen between
  friends who are playing the same order. If there's no evening yet, the fresh one is of another order.
- Copying or opening a link never loses or changes a kept evening, and never changes the best score.
  If the evening behind it was finished but not yet counted, it counts when you go back to it.

### Coming back

A reload, or a later visit in the same browser, brings back the order number, the finished pieces
and the score. It never undoes a release, makes one, or scores a piece twice.

| You left | You come back to |
|-|-|
| A piece with no bar added, and not let go | That piece, waiting to be picked up |
| A hold with bars in | A pause, with just the bars that had landed |
| A piece that was let go, even a moment ago | Its verdict, with any fall already over |
| The receipt | The receipt |

- One evening is kept, the one last played, and not one for each tab. An address with no order
  number, or with that evening's, brings it back.
- A link to another order opens that order fresh, and replaces the kept evening only when you take
  hold. "Order more furniture" and "Start over" replace it at once.
- If the kept evening has changed since a page was left, Back or Forward to that page reloads it.
  Otherwise the page is as you left it.
- If the kept evening is a later moment of a tab's own, with the same order and the same releases so
  far, that tab has caught up by the time that you return to it. That stores nothing, and leaves a
  round in the workshop as it is. A hold on the evening's piece ends, as it would at a reload.
- If the evening that a tab caught up with was finished but not yet counted, it counts toward the best
  score when you call it a night, start over, come back from the workshop or reload.
- In no other case does play in one tab change the evening that's open in another. But since only one
  is kept, a tab that's reloaded after play in another goes by its address, like any other visit.
- If the browser is killed or crashes, whatever happened two seconds or more before comes back, for
  the evening and the best score. Slower and Mute can lose the last minute's changes.
- That takes a backup, which the page reads before it shows or stores any evening. If the browser
  refuses, or hasn't answered in five seconds, the page opens without it, and may be up to a minute
  behind a kill. The backup is then still there for the next visit, unless you play first.
- If the kept evening is damaged, or couldn't have been played, a fresh one starts. If the browser
  won't store anything, the game still plays. If it stops storing midway, the kept evening is
  dropped, so that a reload can't bring back an earlier moment of it.

## The rules that it keeps

A frame is flat, its feet are pinned to the floor, and its bars can slide past each other. It's
*rigid* if there's no way to set its joints moving that leaves its feet still and starts to change no
bar's length. Engineers call that first-order rigidity, and
[rigidity.stet](site/src/rules/rigidity.stet) states it in a few lines.

**Proved,** for any joints and bars, and whatever the player does. Rigidity is worked out in exact
whole numbers.

The proofs are about the game's rules, and mostly stop short of the page around them. That the page
passes each press to the rules, draws their answers, and stores and reads back the evening is only
tested. The proofs also assume that each calculation ends, and that every visit deals the same
furniture for an order number. Another version of the page could deal differently.

*Standing and scoring*

- A frame is judged to stand if it's rigid, and to fold if it isn't.
- A redundant brace, which stops no motion that the frame allowed, never helps: it leaves the wobbles
  as they were. Any other brace takes away exactly one.
- Lateness is the exact number of bars that were added after the frame became rigid.
- Every round starts out wobbly, has a decisive bar, and has more bars after it.
- Only the decisive bar earns full marks, waiting longer never earns more, and a collapse earns
  least.
- Each piece of an evening is the one that its order number deals. It's scored once, a second after
  the release, for the bars that were in then. It can't be replayed or skipped before that.

*Holding,* in the evening or the workshop

- A press takes hold, unless another key or finger has hold or the piece has been let go.
- Bars go in only during a hold, one at a time. Each waits out its *beat*, the time that the partner
  takes over a bar.
- Only the key or finger that took hold can let go, and a quick click doesn't count. Once you've let
  go, nothing changes the result.
- Leaving the window or hiding the tab pauses the hold, and never counts as letting go. This trusts
  Stet's experimental model of a page, and it's only tested that the page keeps listening.
- A pause starts the next bar's beat over. That you still have the whole beat when you take hold
  again is only tested.

*Falls and pictures*

- A frame is always at rest, or in a *pose* (a position of its joints) that its own bars allow. A
  rigid frame is always at rest.
- A piece that's let go too soon has a fall of its own, and the heap that's kept for the strip and
  the portrait is the end of that fall. That the page plays the fall is only tested in the evening,
  and neither proved nor tested in the workshop.
- The edges that are worked out for the room, a portrait or a silhouette take in every joint, with
  room to spare.

*The replay*

- Each bar's label is right: helped, doubled up (redundant), decisive, or one too many.
- There are bars to light just when the picked one was redundant. They're the frame's own, or earlier
  braces that took out a wobble. Together they make it redundant, and none can be spared.
- The bars' numbers are kept a set distance apart. That it's far enough to read them is only tested.

*The workshop*

- Nothing that you do there changes the evening, though a verdict that was on its way still comes.
  The page asks to store no evening while you're there.
- Its frame is from another order than the evening's, or else it's a piece that has had its verdict.
- Try it again brings that very frame and its bars, with its usual aids and Hold.
- It can't be opened, left or changed during a hold. At other times each choice starts the round
  afresh. Another, or a choice of piece, takes a different order, and the other choices keep the
  order. That you get the piece, aids or way that you chose is only tested.
- Bar by bar, a call is marked right just when it's true of the frame. Each bar lands by one call,
  and the round ends just when the frame is rigid. The aids leave out the bar that's still to be called.

*Links*

- There's a link to copy just when the workshop is open and nobody has hold.
- A copied link brings the same joints, the same bars in the same order, the same aids and way, and
  none of the sender's play. It's refused only if the evening behind it has yet to let go of that frame.
- A link names a frame just when its `practice` and `piece` are numbers in their ranges.
- Opening the workshop from a link leaves the evening behind it as it is.

*Coming back*

- An evening is kept as a *bookmark*, which brings back the same order, piece, bars, verdicts, heaps
  and score. A release stays a release and is scored once. A hold comes back paused, or waiting if
  no bar was in.
- A bookmark is refused just when it couldn't have been played.
- Only a complete evening is offered as a best score.
- Play never stores a bookmark over a later moment of the same evening, going by what the page has
  just read from the browser.
- Asked to catch up, an evening does so just when the kept one is such a later moment, and could have
  been played. It becomes what that bookmark brings back, and loses or changes no verdict. That stores
  nothing, and leaves the workshop as it is. These claims share the code that says which moment is
  later, which is only tested.
- Each bookmark that play stores is also sent to be backed up. That it reaches the disk, and that the
  right one comes back after a kill, is only tested.
- It's only tested that the bookmark is stored after each bar and each release, and that opening the
  page or a link never replaces a kept evening. The claims cover just some steps of each.

**Checked each time, as it runs.** The physics uses floats and isn't proved. Instead, every pose of a
collapse or a sway is checked before it's kept: the feet haven't moved, nothing is below the floor,
and every bar is within half a millimeter of its length. That's what it means for the bars to allow a
pose. Nor may a joint jump more than 15 cm from the pose before. A round is dealt only if each
too-early release has such a collapse, in which some joint ends up at least 40 cm away.

First-order rigidity can be fooled by a fluke, in which a loose part keeps its shape for just the
first instant of a motion. A bar across that part would count as redundant though it helped, and half
a millimeter can be enough for the frame that it locked to fall anyway. So a round is also dealt only
if every part that counts as firm is rigid by its own bars.

It's proved that no collapse, sway or round can be made without passing those checks, and that a
collapse gives its poses in order. The claims about poses use
[lawful.stet](site/src/physics/lawful.stet), which has its own figures and its own geometry, apart
from the code that does the checking. The claim about flukes shares the code that finds each firm
part and sets it apart, and that code is only tested.

**Only tested.** No claim says what a view draws, which step a key or a finger leads to, or what the
browser stores.

- That the page shows what the rules decided: the bars, the counts, the verdict, the score and the
  receipt. Page tests read them back, and one rebuilds a frame from the drawing. Another measures a
  collapse of each of the seven pieces, and finds the same heap on the strip and in the portrait.
- That the page lights and names the bars that held the one that was picked or called. That it shows
  each call's mark, and adds the marks up.
- That the numbers are in type of 11 pixels or more, in view and clear of each other, on six small
  screens. They're enlarged only in a window under 1280 by 800, since a larger one doesn't need it.
- That each button of the workshop makes its own choice, that practice leaves the best score alone,
  and that at 390 by 800 the frame and the buttons show without scrolling. The keys under a replay, or
  the end of a long one, may need a scroll. Bar by bar, no button at the foot moves, on six screens.
- That Copy link copies that link and changes nothing, and that the page reads a link from its address
  and then drops it. The fallbacks for `aids` and `way`, what's said of a damaged or refused link, and
  that a link leaves the best score alone. At 390 by 800, Copy link shows without scrolling.
- That each picture is drawn with its edges, so that a wide heap shows whole on the screen. That the
  view widens without a jump, and stays still for a fall that fits.
- That the bookmark is stored and read back, which evening an address opens, two tabs at once,
  when a tab catches up, damaged or refused storage, and Start over.
- That five orders bring the furniture, bars and falls that they always have. Links and bookmarks
  both depend on that.
- That the first lesson shows without scrolling, on 13 screens from 360 by 780 up. An upright screen
  under 760 pixels high, or a phone on its side, may still have to scroll to the captions. On those
  13, no button covers the lamp. In a narrow room, Start over and Practice drop their icons for that.
- Which aids each piece has, what each level shows in either way of playing, and that a frame that isn't rigid sways enough to see.
- How long a beat is, what Slower does to it, and that a collapse plays to its end at the right speed.
- The points for being late, the ending that a score brings, and the best score.
- That every firm part is found, that each redundant bar lies within one, that none bends in a
  collapse, and that its shading reaches all of its joints.
- That dealing ends. It tries again until a round passes its checks, and the proofs about the game
  assume that it does.
- The mouse, touch, a canceled touch, the keyboard, leaving the tab, and fitting a phone. A press
  that began before a verdict doesn't skip it.
- In [test/real_browser.mjs](test/real_browser.mjs), what a page test has no step for: losing just
  the focus, two mouse buttons at once, keys that share or change a name, Mute, and a browser that
  refuses all storage or won't copy. Also a scroll bar, and backups that can't be read.
- In [test/going_back.mjs](test/going_back.mjs), Back and Forward to a page that the browser has cached.
- In [test/killed_browser.mjs](test/killed_browser.mjs) and
  [test/killed_evening.mjs](test/killed_evening.mjs), what comes back when Chromium is killed two
  seconds after play. Page tests cover a backup that's behind, damaged or missing. A power cut isn't tried.
- In [test/notices.mjs](test/notices.mjs), that a link that wasn't copied fits its notice, which closes.

[slow/every_order.stet](slow/every_order.stet) deals all seven pieces of all 99,999 orders. In every
one, dealing ended, each frame that wasn't rigid swayed enough to see, and up to the decisive bar, a
bar lay within a firm part just when it was redundant. No firm part bent by more than a centimeter as
it fell, and the same bars between scattered joints left as many wobbles. The edge of the view never
moved as much as 3 cm from one pose of a fall to the next. It takes about an hour, so it's run by hand.

Tests see that the sounds start, but nobody has listened to them. The game depends on seeing the
frame, so it can't be played with a screen reader alone.

## Known limits

- A second tap on "Call it a night" lands on "Order more furniture", which replaces the evening.
- One tap on the hold button at another order's link replaces the kept evening, even a finished one
  that wasn't yet counted.
- On a short screen the workshop's buttons can hide the answer and the counts, and at 320 pixels wide
  its choices scroll sideways.
- Notices of uncopied links pile up, and the notice of refused storage covers the hold button.
- A damaged `order` in the address is ignored without a word.

## The code

| In site/src | |
|-|-|
| rules/ | Rigidity, hinges, firm parts, the holders of a redundant bar, lateness and points, with the lemmas in proofs/ |
| physics/ | Collapses and sways, and the films that check them |
| game/ | The furniture, the partner's choice of bars, a round, a turn, an attempt at a piece, an evening, the game in progress and its bookmark. Then the workshop, its quiz and a link to its frame, and the house, which holds the game and the workshop |
| session.stet | The var that holds the house, its clock, what an address opens, and when the evening is kept, brought back or caught up with |
| keepsakes.stet | What's stored in the browser, and its backups |
| scene/ | The room and the workshop, in SVG, the bars' numbers, and how much each picture takes in |
| manual/ | The leaflet beside it, in HTML |

It uses Stet's look, icons, toasts and dialog, and widgets/shortcuts for the calls' keys. Space doesn't
go through that, since it can't hear a key being held and let go. The workshop's choices are the
look's segmented buttons. It leaves out widgets/tabs and widgets/menus for them, since the arrow keys
would restart the round at each tab, and a menu would hide the choices behind a second press. It also leaves out extra/data_table, since the
receipt is a list of seven lines in a fixed order, with no headings and nothing to sort or select.
And it leaves out extra/zoomable, which is for a person to zoom in, since this view widens by itself.
The backups are files, and not storage's `:unsent` area, which doesn't say when it has put everything
back, so the page couldn't tell when a fresh evening was safe to store.
