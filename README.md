# You Can Let Go Now

This is a game about spotting the moment when a frame can stand alone. A couple has stopped speaking
halfway through some very odd furniture. You hold a wobbly frame of pinned bars while your partner
adds one brace after another. Some braces stiffen it, and some only double up on a part that was
already firm. Let go too soon and it folds, or too late and your partner sighs.

## Run it and play

The game is a web page of HTML and SVG, written in Stet. It needs Node 22.15 or later. Stet's pages
are experimental, and this one has been tried only in Chromium.

    stet run --watch

1. Open <http://127.0.0.1:8080/?order=1>. The wardrobe, VINGLA, has 3 *wobbles*, which are the
   independent ways that it can move.
2. Press and hold the yellow button, or Space. A bar counts once it has landed and turned dark blue.
   Bars 1 and 2 each take out a wobble, and bars 3 to 6 only double up.
3. Bar 7 takes out the last wobble, so it's the *decisive* bar. Let go before bar 8 lands, and the
   verdict is "Right on time", for 100 points.
4. Pick a bar's number to see what it did, or press "Next piece". An *evening* has seven pieces.

| You let go | Too soon | On the decisive bar | 1 bar late | 2 late | 3 late | 4 late |
|-|-|-|-|-|-|-|
| Points | 0 | 100 | 60 | 35 | 20 | 10 |

To learn with nothing at stake, press **Practice**. **Slower** doubles the time for each bar, at no
cost in points.

## The rules

Each topic gives the rules that are **proved,** for any frame and whatever the player does, and then
those that are **only tested.** [How far the proofs go](#how-far-the-proofs-go) comes after them.

### Standing and scoring

A frame is flat, its feet are pinned to the floor, and its bars can slide past each other. It's
*rigid* if there's no way to set its joints moving that leaves its feet still and starts to change no
bar's length. [rigidity.stet](site/src/rules/rigidity.stet) states this first-order rigidity in a few
lines, and it's worked out in exact whole numbers.

Proved:
- A frame is judged to stand if it's rigid, and to fold if it isn't.
- A *redundant* brace, which stops no motion that the frame allowed, leaves the wobbles as they were.
  Any other brace takes away exactly one.
- Every round starts out wobbly, has a decisive bar, and has more bars after it.
- Lateness is the exact number of bars that were added after the frame became rigid. Only the decisive
  bar earns full marks, waiting longer never earns more, and a collapse earns least.
- Each piece is the one that the evening's *order number* deals. It's scored once, a second after the
  release, for the bars that were in then, and can't be replayed or skipped before that.
- Only a complete evening is offered as a best score.

Only tested:
- The points are those in the table, and the score decides what your partner finally says.
- The first piece shades its firm parts and counts down its wobbles. These *aids* then fall away, and
  the last piece has none. A frame that isn't rigid sways enough to see.
- Every firm part is found, and its shading reaches all of its joints. Each redundant bar lies within
  one, and none bends in a collapse.
- **Start over** asks first, and then orders new furniture. It works during a pause, but not a hold.

### Holding

Proved, in the evening and the workshop:
- A press takes hold, unless another key or finger has hold or the piece has been let go.
- Bars go in only during a hold, one at a time. Each waits out its *beat*, the time that the partner
  takes over a bar.
- Only the key or finger that took hold can let go. A quick click isn't judged, so after a pause, hold
  for a moment first. Once you've let go, nothing changes the result.
- Leaving the window or hiding the tab pauses the hold, starts the next bar's beat over, and never
  counts as letting go.

Only tested:
- The page keeps listening for your leaving, and a canceled touch pauses too. You have the whole beat
  when you take hold again. The frame stays in view meanwhile, since time to think does no harm.
- Each piece has its own beat, which Slower doubles. Mute silences the game.
- A press that began before a verdict doesn't skip it.

### Falls and pictures

Proved:
- A frame is always at rest, or in a *pose* (a position of its joints) that its own bars allow. A rigid
  frame is always at rest.
- A piece that's let go too soon has a fall of its own. The heap that's kept for its silhouette beside
  the score, and for its portrait beside the receipt, is the end of that fall.
- The edges that are worked out for the room, a portrait or a silhouette take in every joint, with
  room to spare.

Only tested:
- The page plays each fall to its end, at the right speed, in the evening and the workshop.
- All of a fall shows. The view widens smoothly for one that would leave it, stays still for one that
  fits, and is back as usual for the next piece.
- Each portrait shows its whole piece, undistorted, and each silhouette stays in its own place.
- The first lesson shows without scrolling, and no button covers the lamp, on 13 screens from 360 by
  780 up. In a narrow room, Start over and Practice drop their icons for that.

### The replay

After a round, picking a bar's number shows the frame just after that bar.

Proved:
- Each bar's label is right: helped, doubled up (redundant), decisive, or one too many.
- There are bars to light just when the picked one was redundant. They're the frame's own, or earlier
  braces that took out a wobble. With the feet pinned they make it redundant, and none can be spared.
- The bars' numbers are kept a set distance apart.

Only tested:
- The frame sways if it still could. The page lights those bars, and dims the rest but for the picked
  one. Its sentence names the lit braces by number, and counts the frame's own.
- The numbers are in view, in type of at least 11 pixels, and none covers another, even on a heap. One
  that has no room on its bar is lifted, on a string. They're enlarged only in a window under 1280 by
  800, and are tested on six small screens.

### The workshop

The workshop is for practice, with any piece, any level of aid, and either way to play. **Hold** is
the evening's game. **Bar by bar** has no clock: you call what each bar will do before it lands.

Proved:
- **Practice** opens it with the evening's piece from another order. **Try it again,** on a verdict or
  a line of the receipt, opens it with that very frame and its bars. Both begin with the piece's usual
  aids, and Hold.
- It never has a frame that the open evening has yet to let go.
- Nothing that you do there changes the evening or stores one, though a verdict that was on its way
  still comes.
- It can't be opened, left or changed during a hold. At other times each choice starts the round afresh.
  **Another,** or a change of piece, takes a different order, and the other choices keep the order.
- Bar by bar, each bar lands by one call: Helps, Doubles up or Makes it rigid. A call is marked right
  just when it's true of the frame, and "Helps" is wrong for the decisive bar. The round ends just when
  the frame is rigid. Until a call, the aids describe the frame without that bar.

Only tested:
- Each button makes its own choice, and the aids and the way stay as you chose them. **Same again,** or
  a change of aids or way, brings the same frame. A new frame is never from the evening's order.
- A verdict shows no points, and practice leaves the best score alone. Slower and Mute are shared.
- **Back to the evening** returns to where you were. So does a reload, since practice isn't kept.
- Bar by bar, the next bar shows in place, dashed, and H, D and R make the calls. The answer, with any
  bars that it lights, stays until you press Next bar or N. Only the aids tell the wobbles left, so the
  frame keeps still unless they include its wobble.
- That round ends with your right and wrong calls, and the replay. Next bar then leaves a gap, where a
  tap does nothing, and on six screens no button at the foot moves.
- At 390 by 800, the frame and the buttons show without scrolling.

### Links

The receipt copies a link with your order number, such as `?order=1`, which brings a friend the same
furniture and the same bars. **Copy link,** in the workshop, copies a link to one frame. That's the
page's address with just these four parts, as in `?practice=3&piece=5&aids=1&way=hold`.

| Part | What it says | If it's missing or unreadable |
|-|-|-|
| `practice` | The order that the frame comes from, 1 to 99999 | Without it, this is no link. Otherwise it's damaged |
| `piece` | Its place in an evening, 1 to 7 | The link is damaged |
| `aids` | From 1, Every aid, to 4, No aids | The piece's usual aids |
| `way` | `hold`, or `bars` for Bar by bar | Hold |

Proved:
- There's a link to copy just when the workshop is open and nobody has hold.
- A link names a frame just when its `practice` and `piece` are numbers in their ranges.
- A copied link opens the workshop with the same joints, the same bars in the same order, the same aids
  and way, and none of the sender's play. It leaves the evening behind it as it is, and is refused only
  if that evening has yet to let go of the frame.

Only tested:
- `aids` and `way` fall back as the table says.
- Behind a link is the evening that the address would open without those parts. If that's a fresh one,
  drawn at random, it's of another order. The address then keeps just its `order`, if it had one.
- A damaged or refused link opens the evening instead, and says so once. A refusal says which piece to
  finish, and the link works after that.
- Copying leaves the round as it is. Neither copying nor opening a link loses or changes a kept
  evening, or changes the best score.
- If the browser won't copy, a notice shows the link. From 320 pixels wide, the whole link and the
  notice's × are on the screen, and a link that's more than a screenful scrolls.

### Coming back

The browser keeps Slower, Mute, your best score and one evening, which is the one last played in any
tab. It's kept as a *bookmark*, for a reload or a later visit.

| You left | You come back to |
|-|-|
| A piece with no bar added, and not let go | That piece, waiting to be picked up |
| A hold with bars in | A pause, with just the bars that had landed |
| A piece that was let go, even a moment ago | Its verdict, with any fall already over |
| The receipt | The receipt |

Proved:
- A bookmark brings back the place in the table, with the same order, piece, bars, verdicts, heaps and
  score. It never undoes a release, makes one, or scores a piece twice. It's refused just when it
  couldn't have been played.
- Play never stores a bookmark over a *later moment* of the same evening, going by what the page has
  just read. Each bookmark that play stores is also sent to be backed up.
- Asked to *catch up*, an evening does so just when the kept one is a later moment that could have been
  played. It becomes what that bookmark brings back, so a hold on it ends, and no verdict is lost or
  changed. That stores nothing, and leaves the workshop as it is.

Only tested:
- The bookmark is stored after each bar and each release, and a fall is over when it comes back. An
  address with no order number, or with the kept evening's, brings it back.
- A link to another order opens that order fresh, and replaces the kept evening only when you take
  hold. "Order more furniture" and "Start over" replace it at once.
- A later moment has the same order and the same releases so far, and has gone further. A tab has
  caught up with one by the time that you return to it. In no other case does play in one tab change
  another's evening, though a tab that's reloaded goes by its address, like any other visit.
- A finished evening that's behind a link, or that a tab has caught up with, may not have counted
  toward the best score yet. It counts when you come back to it from the workshop, call it a night,
  start over or reload.
- Back or Forward reloads a page if the kept evening has changed since you left it. Otherwise the page
  is as you left it.
- If the browser is killed or crashes, whatever happened two seconds or more before comes back, for the
  evening and the best score. Slower and Mute can lose the last minute's changes.
- That takes a backup, which the page reads before it shows or stores any evening. If the browser
  refuses, or hasn't answered in five seconds, the page opens without it, and may be up to a minute
  behind a kill. The backup is then still there for the next visit, unless you play first.
- If the kept evening is damaged, or couldn't have been played, a fresh one starts. If the browser
  won't store anything, the game still plays. If it stops storing midway, the kept evening is dropped,
  so that a reload can't bring back an earlier moment of it.

## How far the proofs go

The proofs stop short of the page. No claim says what a view draws, which step a key or a finger leads
to, or what the browser stores, so all of that is only tested. The proofs assume that each calculation
ends, that the page runs as Stet's experimental model says, and that every visit deals the same
furniture for an order number. Links and bookmarks depend on that, so a test pins five orders. The
claims about later moments share the code that says which is later.

**The physics is checked as it runs.** It uses floats, and isn't proved. Instead, every pose of a
collapse or a sway is checked before it's kept: the feet haven't moved, nothing is below the floor, and
every bar is within half a millimeter of its length. That's what it means for the bars to allow a pose.
Nor may a joint jump more than 15 cm from the pose before. A round is dealt only if each too-early
release has such a collapse, in which some joint ends up at least 40 cm away.

First-order rigidity can be fooled by a *fluke*, in which a loose part keeps its shape for just the
first instant of a motion. A bar across it would count as redundant though it helped. So a round is
also dealt only if every part that counts as firm is rigid by its own bars.

It's proved that no collapse, sway or round can be made without passing those checks, and that a
collapse gives its poses in order. The claims about poses use
[lawful.stet](site/src/physics/lawful.stet), which has its own figures and geometry. The claim about
flukes shares the code that finds each firm part, which is only tested.

Dealing tries again until a round passes, and nothing proves that it ends. So
[slow/every_order.stet](slow/every_order.stet), which takes about an hour and is run by hand, deals all
99,999 orders. In every one, dealing ended, each frame that wasn't rigid swayed enough to see, and up
to the decisive bar, a bar lay within a firm part just when it was redundant. No firm part bent by more
than a centimeter as it fell, the same bars between scattered joints left as many wobbles, and the edge
of the view never moved as much as 3 cm between poses.

## Known limits

- A second tap on "Call it a night" lands on "Order more furniture", which replaces the evening.
- One tap on the hold button at another order's link replaces the kept evening, even a finished one
  that wasn't yet counted.
- On a short screen the workshop's buttons can hide the answer and the counts, and at 320 pixels wide
  its choices scroll sideways.
- Notices of uncopied links pile up, and the notice of refused storage covers the hold button.
- A damaged `order` in the address is ignored without a word.
- An upright screen under 760 pixels high, or a phone on its side, may have to scroll to the first
  lesson's captions. On a phone, the keys under a replay, or the end of a long one, may need a scroll.
- The game depends on seeing the frame, so it can't be played with a screen reader alone.
- Tests see that the sounds start, but nobody has listened to them. A power cut hasn't been tried.

## The code

    stet prove --thorough
    stet test --thorough --scripts    # needs Chromium
    stet release                      # writes the site to site/dist

| In site/src | What it has |
|-|-|
| rules/ | Rigidity, hinges, firm parts, the holders of a redundant bar, lateness and points |
| physics/ | Collapses and sways, and the films that check them |
| game/ | A *kit* is a piece with its bars, which an *attempt* holds or a *quiz* calls. The *game* is an evening in progress, and the *house* holds it and the workshop |
| session.stet | The var that holds the house, its clock, and the player's steps |
| visit/ | What an address opens, when a score counts, and catching up with play elsewhere |
| keeping/ | What's stored in the browser, and its backups |
| scene/ | The room and the workshop, in SVG |
| manual/ | The leaflet beside them, in HTML |

Tests sit beside what they test, and the page tests share [playing.tests](site/src/playing.tests). The
scripts in [test/](test) cover what a page test has no step for, such as two mouse buttons at once,
Back and Forward, or a killed browser. They share [player.mjs](test/support/player.mjs).

The page uses Stet's look, icons, toasts and dialog, and widgets/shortcuts for the calls' keys. It
leaves these parts out:
- Space doesn't go through widgets/shortcuts, which can't hear a key being held and let go.
- The workshop's choices are the look's segmented buttons. With widgets/tabs the arrow keys would
  restart the round at each tab, and widgets/menus would hide the choices behind a second press.
- The receipt has seven lines and nothing to sort or select, so it isn't an extra/data_table.
- The view widens by itself, and extra/zoomable is for a person to zoom in.
- The backups are files, since storage's `:unsent` area doesn't say when it has put everything back.
  The page couldn't tell when a fresh evening was safe to store.
