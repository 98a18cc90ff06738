# Reviews

## 2027-01-08, at d7aa805

Two small bugs, both of which need a second tab. I found none in the rules, the offered hand, the
forecast, the opponents or the save. "3b5" is a ball of lift 3, hand B, column 5.

### What I tried

All of it was on the built page, in Chromium.

- About 3,000 random steps by mouse, keys and touch, with 377 pushes, against a model written from
  README.md's rules. The marked hand, forecast, gauges, scores, ball counts and save always agreed.
- 375 moves of the three opponents and Hint, against minimax over every move. Each was a best move,
  and none wasted a pry. The slowest Hint took 0.6 seconds.
- Double clicks, held Enter, Caps Lock, a pen, taps on a column's edge and outside a dialog, a chain
  of seven escapes, and screens from 375 to 1366 wide.
- Two tabs, two pushes at once, a frozen tab, full storage, and saves cut short or with a forbidden
  move. I didn't try a real phone, another browser or the sound.

### Bugs

**1. The page's answer swaps a hand that was picked in another tab, and turns Pry off.**

- Input: play the Paddler in two tabs, after 3a4 1a7 3b4 1b7. In the first, push 1c1. In the second,
  before Plum answers, press C and P. Hand C is marked, and Pry is on.
- Right answer: both are still so when Coral's turn comes, as they are if the keys are pressed in the
  first tab. README.md says that you can play in any tab, that a picked hand is never swapped, and
  that Pry goes off after your push, Undo or a new game.
- Seen: when Plum answers, the second tab marks hand A and turns Pry off, with no notice. The
  forecast does show the new hand before a push.

**2. A tab that's opened during your push answers it at once.**

- Input: in a new game against the Paddler, click column 4, and open the page in a second tab while
  the push is still playing out.
- Right answer: the first tab finishes showing the push, and then shows Plum's. README.md says that
  the page answers in the tab where you pushed, and in another only after 20 seconds.
- Seen: the second tab answered after 0.7 seconds. The first jumped to "Your turn", and never played
  out Plum's push. There was just one answer, and both tabs had the same game.

### For the owner to decide

- **Should a late Hint replace a hand that was picked after asking for it?** After 3a4 1a7 3b4 1b7 1c1
  1c7, press H and then A at once. A is marked, and a moment later it's C. Hint was asked for, but a
  picked hand is "never swapped", and the wait is longer on a slow device.
- **Should a short phone screen show the foretold scores and refusals without scrolling?** At 390×664,
  375×553 and 667×375, that whole panel is below the screen. In the position above, turn Pry on and tap
  column 2 twice. Nothing is pushed, and the reason is out of sight.

These are gaps that README.md names, and each behaves as it says.

- A save that's cut short opens as a new game, and one with a forbidden move opens before that move.
  The player isn't told.
- New game can't be undone, and its dialog doesn't say that the game under way will be lost.
- Of two pushes made in two tabs in the same millisecond, one is dropped with no notice. The tabs
  agreed afterward, in all six tries.
- At 1280×720, the words for the seventh escape of a chain are cut off, and a mouse that goes to
  scroll them loses the forecast. The canvas shows all seven.
