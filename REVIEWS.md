# Reviews

## 2027-01-08, at d7aa805

Two small bugs, both of which need a second tab. I found none in the rules, the offered hand, the
forecast, the opponents or the save. "3b5" is a ball of lift 3, hand B, column 5.

### What I tried

All of it was on the built page, in Chromium.

- About 3,000 random steps by mouse, keys and touch, with 377 pushes, against a model written from
  README.md's rules. The marked hand, forecast, gauges, scores, ball counts and save always agreed.
- 375 moves of the three opponents and Hint, against minimax over every move. Each was a best move,
  and none wasted a pry. The slowest Hint took 0.6 seconds.
- Double clicks, held Enter, Caps Lock, a pen, taps on a column's edge and outside a dialog, a chain
  of seven escapes, and screens from 375 to 1366 wide.
- Two tabs, two pushes at once, a frozen tab, full storage, and saves cut short or with a forbidden
  move. I didn't try a real phone, another browser or the sound.

### Bugs

**1. The page's answer swaps a hand that was picked in another tab, and turns Pry off.**

- Input: play the Paddler in two tabs, after 3a4 1a7 3b4 1b7. In the first, push 1c1. In the second,
  before Plum answers, press C and P. Hand C is marked, and Pry is on.
- Right answer: both are still so when Coral's turn comes, as they are if the keys are pressed in the
  first tab. README.md says that you can play in any tab, that a picked hand is never swapped, and
  that Pry goes off after your push, Undo or a new game.
- Seen: when Plum answers, the second tab marks hand A and turns Pry off, with no notice. The
  forecast does show the new hand before a push.

**2. A tab that's opened during your push answers it at once.**

- Input: in a new game against the Paddler, click column 4, and open the page in a second tab while
  the push is still playing out.
- Right answer: the first tab finishes showing the push, and then shows Plum's. README.md says that
  the page answers in the tab where you pushed, and in another only after 20 seconds.
- Seen: the second tab answered after 0.7 seconds. The first jumped to "Your turn", and never played
  out Plum's push. There was just one answer, and both tabs had the same game.

### For the owner to decide

- **Should a late Hint replace a hand that was picked after asking for it?** After 3a4 1a7 3b4 1b7 1c1
  1c7, press H and then A at once. A is marked, and a moment later it's C. Hint was asked for, but a
  picked hand is "never swapped", and the wait is longer on a slow device.
- **Should a short phone screen show the foretold scores and refusals without scrolling?** At 390×664,
  375×553 and 667×375, that whole panel is below the screen. In the position above, turn Pry on and tap
  column 2 twice. Nothing is pushed, and the reason is out of sight.

These are gaps that README.md names, and each behaves as it says.

- A save that's cut short opens as a new game, and one with a forbidden move opens before that move.
  The player isn't told.
- New game can't be undone, and its dialog doesn't say that the game under way will be lost.
- Of two pushes made in two tabs in the same millisecond, one is dropped with no notice. The tabs
  agreed afterward, in all six tries.
- At 1280×720, the words for the seventh escape of a chain are cut off, and a mouse that goes to
  scroll them loses the forecast. The canvas shows all seven.

## 2027-01-08, a second review, at 315c7c6

Four small bugs, where the first review didn't look. None loses a game or gives a wrong score. The
code hasn't changed since that review, so I didn't try its two bugs again.

### What I tried

All of it was on the built page, in Chromium. Phones, touch and high contrast were emulated.

- The canvas, against a model written from README.md's rules: the balls and hands in about 400
  positions, and the balls, landing places and numbered escapes in about 800 forecasts. Also the chart
  and the winner of 66 games. They always agreed.
- Going offline, a script that fails or stalls, storage that's blocked or cleared, going Back to the
  page after a move in another tab, 30 canceled Hints in a row, and three minutes left open.
- Two fingers, a long press, a swipe from the pool, the other mouse buttons, Tab, Alt, Ctrl and Meta,
  Enter held on Undo, and double clicks on the dialogs' buttons.
- Dark mode, high contrast, reduced motion, and the result on screens from 320 to 844 wide.
- That sounds start, and that none does while muted. I didn't hear them, or try a real phone, a screen
  reader or another browser.

### Bugs

**1. If the connection stalls after the page has loaded, Plum never answers.**

- Input: open a new game against the Paddler. From then on, have the server take requests and not
  answer them, as on a weak signal. Click column 4.
- Right answer: Plum answers within a few seconds, as it does when the request (for
  assets/worker-jobs-….js) is dropped or gets a 404. The Pry ticket gives even the Lifeguard about two.
- Seen: "Plum is thinking…" was still showing after 400 seconds, with no notice, though the server
  answered new requests after the first five. Against the Lifeguard, Undo and another push stuck the
  same way. A reload got the answer, and kept the game.

**2. In high contrast, the Pry switch looks the same on and off.**

- Input: turn on forced colors, as Windows' contrast themes do, light or dark. After 3b4 3b4 1c5 3a5
  1a2 3a3, press P.
- Right answer: the switch shows that it's on, as the picked ball and hand do. It decides whether the
  next push spends one of two pries.
- Seen: Pry is on, but the panel is the same, pixel for pixel. It reads "Pry 2 left", with no switch
  drawn. Only aiming at a column gives it away.

**3. On a small phone on its side, the gauges' figures run into each other.**

- Input: at 667×375, 640×360 or 568×320, play 2a3 2a3 3b3 3b4 3c4 2c3 2a4 2a4.
- Right answer: columns 3, 4 and 5 read "9 / 10", "10 / 20" and "0 / 0", each under its own column.
  They do at 320×568 and 844×390, and the Pry ticket says that it must all fit a phone.
- Seen: they run together, and column 4's grip is printed over column 5's lift. At 667×375, "10 / 20"
  is 35 pixels wide, and a column is 27. The font was DejaVu Sans, and a phone's may be narrower.

**4. Enter can do nothing, though the column's forecast is showing.**

- Input: after 3a4 1a7 3b4 1b7 1c1 1c7, on a touch screen with a keyboard, swipe up from column 4.
  Press H, which lines up 1c4, and then Enter.
- Right answer: 1c4 is pushed. The Rules panel says "press Enter to push", and README.md excepts only
  a column whose forecast isn't showing.
- Seen: nothing happens. It's the same with a mouse that's pressed on column 4 during a push, and let
  go outside the pool. When your turn comes, aim there with an arrow, and it takes two Enters to push.

### For the owner to decide

- **Should the advice for a refused pry name every column where one is allowed?** After 1a1 1a7 1b2
  1a6 1c3 1a1, with no hand picked, turn Pry on and aim at column 4. It says only "Switch Pry off",
  though a click on column 1 pries, as 1b1!. It left out a column in 63 of 323 refusals, and never named
  a wrong one.
- **Should a finger be able to unpick a hand?** Once one is tapped, a second tap leaves it picked, and
  the offer is gone for that push. Escape brings it back, but a phone has no such key.
- **Should the letters on crowded hands stay readable?** After 1a4 1a4 1b4 1b4 1c4 2c4, five of the six
  are covered. The buttons say where your own hands are, but nothing says so of the rival's.
