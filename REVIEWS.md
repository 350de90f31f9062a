# Reviews

## 2027-01-09, at 291947d

Tried on the built page, in Chromium only:

- 33 good, damaged and odd links, damaged storage, a browser that won't copy, keys and the focus
  during a hold, two tabs, the browser's Back and Forward, and five phone screens.
- 350 frames from random orders, each played both ways and checked against a separate rank
  calculation on the drawing. The wobbles at the start, the marks, the lit bars, the verdicts and the
  bars' lengths in a fall all agreed.
- About 2,800 random presses, waits, reloads and links. None panicked or undid a release, and
  nothing in the workshop changed the kept evening.

### Bugs

**1. The browser's Back button undoes releases, and the next press loses them for good.**

- Input, all in one tab, with order 2 kept (VINGLA let go after bar 6, TYSTNAD left with 3 bars in):
  1. Open `/`. Then open `/?practice=1&piece=2&aids=4&way=bars`, and press "Back to the evening".
  2. Let go of TYSTNAD after bar 4, press "Next piece", and let go of ENVIS after bar 3.
  3. Go back with the browser's Back button. Click "Hold to carry on" once, and reload.
- Right answer: ENVIS's verdict, with three pieces finished. README.md says that a later visit in the
  same browser brings back the finished pieces and the score, and "never undoes a release". Its
  exception is for another tab, and there's only one here.
- What it did: Back showed TYSTNAD paused with 3 bars in, with no warning. The click changed the kept
  releases from `[6,4,3]` to `[6]`, so after the reload both verdicts were gone, and both pieces could
  be played again. Opening two links in turn, playing on behind the second and going back to the
  first also shows the old evening. Chromium had restored the page from its back/forward cache.

**2. On a phone 360 pixels wide, the link that's shown when copying fails has no × on the screen.**

- Input: at 360 by 780, in a browser that won't copy, open `/?practice=79302&piece=6&aids=1&way=hold`
  and press "Copy link". Nine orders in ten have five digits, as this one does.
- Right answer: the notice has its × inside it and in view, as it does for order 3 at 390 by 800. It
  stays until it's dismissed, and README.md counts 360 by 780 among the screens that the page fits.
- What it did: the × lay from 355 to 381 pixels across, so none of the mark showed. The notice stayed
  over Slower and most of "Back to the evening". At 390 by 800 the × works, but is outside its notice.

### For the owner to decide

README.md names each of these, or part of it. All were seen.

- **One press in an older tab throws away later play.** Leave an evening open, open a friend's link in
  a new tab, go back to the evening there and finish two pieces. One tap of Space in the first tab then
  puts the earlier moment in their place, without asking. Links make a second tab likely.
- **So does one tap on a receipt's link.** At `?order=5`, even a click that's too quick to be judged
  replaces the kept evening. If that one was finished but not yet counted, its score never becomes
  the best: 460 was lost that way.
- **A good link can be refused.** With order 2 kept as above, `?practice=2&piece=2` opens the evening,
  though the ticket has every link go straight to the workshop. It's also taken out of the address, so
  the player has to find it again.
- **Links that weren't copied pile up.** At 390 by 800, three of them cover nearly all of the frame,
  and they stay after Another has brought a different one.
- **A narrow phone cuts off the workshop's choices.** At 320 by 568, FÖRLÅT, "No aids" and "Copy link"
  run off the right edge, and need a sideways scroll.

### What's called proved

In a scratch copy, `stet prove` still passed with all of these slips in at once. The committed program
has none of them. README.md now says where the proofs stop.

- The evening isn't stored during a hold, or is stored as any address opens, or is never read back.
- The page ignores a release after bar 3.
- After a pause, the next bar comes in a tenth of a beat.
- Choosing a piece in the workshop brings the same piece again.
- A frame in the workshop never moves. With only its fall left out, every test and script passed too.
