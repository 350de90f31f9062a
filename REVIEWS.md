# Reviews

## 2027-01-09, at 291947d

Tried on the built page, in Chromium only:

- 33 good, damaged and odd links, damaged storage, a browser that won't copy, keys and the focus
  during a hold, two tabs, the browser's Back and Forward, and five phone screens.
- 350 frames from random orders, each played both ways and checked against a separate rank
  calculation on the drawing. The wobbles at the start, the marks, the lit bars, the verdicts and the
  bars' lengths in a fall all agreed.
- About 2,800 random presses, waits, reloads and links. None panicked or undid a release, and
  nothing in the workshop changed the kept evening.

### Bugs

**1. The browser's Back button undoes releases, and the next press loses them for good.**

- Input, all in one tab, with order 2 kept (VINGLA let go after bar 6, TYSTNAD left with 3 bars in):
  1. Open `/`. Then open `/?practice=1&piece=2&aids=4&way=bars`, and press "Back to the evening".
  2. Let go of TYSTNAD after bar 4, press "Next piece", and let go of ENVIS after bar 3.
  3. Go back with the browser's Back button. Click "Hold to carry on" once, and reload.
- Right answer: ENVIS's verdict, with three pieces finished. README.md says that a later visit in the
  same browser brings back the finished pieces and the score, and "never undoes a release". Its
  exception is for another tab, and there's only one here.
- What it did: Back showed TYSTNAD paused with 3 bars in, with no warning. The click changed the kept
  releases from `[6,4,3]` to `[6]`, so after the reload both verdicts were gone, and both pieces could
  be played again. Opening two links in turn, playing on behind the second and going back to the
  first also shows the old evening. Chromium had restored the page from its back/forward cache.

**2. On a phone 360 pixels wide, the link that's shown when copying fails has no × on the screen.**

- Input: at 360 by 780, in a browser that won't copy, open `/?practice=79302&piece=6&aids=1&way=hold`
  and press "Copy link". Nine orders in ten have five digits, as this one does.
- Right answer: the notice has its × inside it and in view, as it does for order 3 at 390 by 800. It
  stays until it's dismissed, and README.md counts 360 by 780 among the screens that the page fits.
- What it did: the × lay from 355 to 381 pixels across, so none of the mark showed. The notice stayed
  over Slower and most of "Back to the evening". At 390 by 800 the × works, but is outside its notice.

### For the owner to decide

README.md names each of these, or part of it. All were seen.

- **One press in an older tab throws away later play.** Leave an evening open, open a friend's link in
  a new tab, go back to the evening there and finish two pieces. One tap of Space in the first tab then
  puts the earlier moment in their place, without asking. Links make a second tab likely.
- **So does one tap on a receipt's link.** At `?order=5`, even a click that's too quick to be judged
  replaces the kept evening. If that one was finished but not yet counted, its score never becomes
  the best: 460 was lost that way.
- **A good link can be refused.** With order 2 kept as above, `?practice=2&piece=2` opens the evening,
  though the ticket has every link go straight to the workshop. It's also taken out of the address, so
  the player has to find it again.
- **Links that weren't copied pile up.** At 390 by 800, three of them cover nearly all of the frame,
  and they stay after Another has brought a different one.
- **A narrow phone cuts off the workshop's choices.** At 320 by 568, FÖRLÅT, "No aids" and "Copy link"
  run off the right edge, and need a sideways scroll.

### What's called proved

In a scratch copy, `stet prove` still passed with all of these slips in at once. The committed program
has none of them. README.md now says where the proofs stop.

- The evening isn't stored during a hold, or is stored as any address opens, or is never read back.
- The page ignores a release after bar 3.
- After a pause, the next bar comes in a tenth of a beat.
- Choosing a piece in the workshop brings the same piece again.
- A frame in the workshop never moves. With only its fall left out, every test and script passed too.

## 2027-01-09, a second look, at 3a035bb

The code hasn't changed since the review above, so its two bugs are still open. This one looked
elsewhere, again on the built page and in Chromium only. Phones and fingers were emulated.

- Quitting the browser and killing it, full or refused storage, and damaged settings.
- Double clicks and second taps, a second finger, turning the phone or leaving the page during a
  hold, holding past the last bar, other keyboard layouts, and 17 odd addresses.
- Short and sideways screens, the longest frame at 390 by 800, dark mode and forced colors.
- The shading of 420 random frames before each of their 2,934 calls, against a separate rank
  calculation. Every shaded part was firm and the right color, and no helpful bar lay wholly in shade.
- 882 verdicts, on a phone or a desktop screen. Nothing covered the middle of a bar's number.
- Speed and memory. The slowest of those 420 frames came in 0.4 seconds, a processor slowed six times
  kept the beat, and three idle minutes used under a megabyte more.

### Bugs

**3. If the browser is killed or crashes soon after a release, the release is undone, and a new best
score is lost.**

- Input: in a new profile, at 390 by 800, open `/?order=1`. Let go of the seven pieces after bars 6, 6,
  5, 4, 7, 8 and 7, and press "Call it a night". The receipt says 200 of 700. Wait 20 seconds, kill
  the browser's processes with SIGKILL, start it on the same profile, and open `/`.
- Right answer: the receipt, with a best score of 200. README.md says that a later visit in the same
  browser brings back the finished pieces and the score, and "never undoes a release". It makes no
  exception for a crash.
- What it did: FÖRLÅT was back in hand with 3 bars in, to be played again though its verdict had been
  seen. No best score was kept, and the page said nothing. It was the same in a second try, and
  with a wait of 5 seconds.
- A shorter input: let go of order 1's VINGLA after bar 2, and kill the browser 2 or 20 seconds after
  "Too soon". It comes back paused with 1 bar in. Nothing was lost by a kill after 70 seconds, or by
  quitting the browser at once in the usual way.

### For the owner to decide

All were seen.

- **"Another" takes the place of "Next bar" when a round ends.** Open
  `/?practice=1&piece=2&aids=4&way=bars`, and tap "Helps" and "Next bar" by turns. After the sixth call,
  that same spot is "Another", so the tap throws away the tally and the frame before its link can be
  copied. A player who missed the decisive bar doesn't expect the round to end there.
- **"Order more furniture" takes the place of "Call it a night".** A double click is ignored, but a
  second tap half a second later replaces the evening without asking. The ending, the receipt and its
  link are gone, though the best score stays. README.md says that this button acts at once.
- **On a short screen, the workshop's buttons hide the answer and the count.** Open
  `/?practice=3&piece=5&aids=1&way=bars` and call "Helps". At 375 by 553, "Right." is wholly behind the
  buttons, and in Hold so is most of "Wobbles left". At 375 by 667 and 740 by 360, the answer's second
  line is. They need a scroll, and README.md promises only 390 by 800.
- **A receipt's link that's damaged says nothing.** With order 2 kept, `/?order=5.` opens order 2, so a
  friend can play other furniture in the belief that it's the challenge. A damaged link to a frame
  does say so.
- **If storage is refused, a notice covers the hold button.** At 390 by 800, press Slower. "Your changes
  couldn't be saved on this device" lies over most of the button, with a Dismiss of its own.
