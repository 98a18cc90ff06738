# Hold It Under

A poolside duel on a 2D canvas. Two three-armed bathers take turns pushing beach balls under, and
the deeper collection after twelve rounds wins. Play the page, at one of three strengths, or a
friend on the same screen.

It's written in Stet, whose pages are experimental. It has been tried only in Chromium.

    stet run --watch    # serves the page, and prints its address
    stet test --scripts # needs Node 22.15 or later, and Chromium
    stet prove

Pick a ball and a hand, and point at a column. The page shows the whole chain of escapes that the
push would set off, and the scores that it would leave. Click to push. On a touch screen, tap once
to look and again to push. On a keyboard, use the arrows and Enter, and see Rules for the other keys.
Any press on a column whose forecast isn't showing only brings that up. Two friends each keep their
own pick of ball and hand, and their own Pry switch. On a short phone, a caption above or beside the
pool repeats the foretold scores and the words that say to tap again, or why the push is refused.

If you haven't picked a hand, the page offers your earliest free one, and lets go of nothing. If all
three are holding, it offers the one that leaves you best off in the column that you aim at. Of the
hands that may make the push, that's the one that leaves the best lead, which is your score less your
rival's once the whole chain of escapes is over. That offer follows the column, the ball and the Pry
switch, and doesn't look ahead to the rival's answer. Between hands that leave the same lead, it's the
one that has held on longest. That alone decides while no column is aimed at, or no hand may make the
push, passing over a hand that holds the column. A hand that you picked, or that Hint lined up, is
never swapped for another.

A picked hand stays picked until you choose another, ask for Hint, press Escape, push, undo or start a
new game. Your rival's push never changes your ball, hand or switch, whichever tab it's made in. Each
tab has its own picks, and your push, Undo or a new game clears the hand and the switch in all of them.

To pry, turn on the Pry switch, or press P, before you push. It goes off after your push, Undo or a
new game, and can't be turned on when you've no pry left or your tenth push is made. The forecast
marks the pried hand and a squeezed ball's way in pink. The scoreboard shows each player's pries, and
who would win a tie.

Hint lines up the move that the strongest opponent would make, and sets the switch on or off. The
later choice wins: Hint replaces what you'd picked, and picking a ball or a hand, or switching Pry,
cancels a Hint that hasn't arrived. Aiming doesn't. The opponents and Hint spend a pry only when, as
far as they look, it makes sure of a better lead than every move without one. Undo goes back to before
your last push, even once the game is over, and gives back the pries that it undoes.

A game that was saved before squeezes and pries opens where it was, with two pries each, and goes on
under the rules below.

The game survives a reload. Every tab shows the same game, and you can play it in any of them. The
page answers in the tab where you pushed, or after 20 seconds in another, if that one has gone. If a
move can't be saved, the page says so, and the game goes on in that tab alone.

Once the page has loaded, a game can be finished without the network. Plum and Hint think in a worker,
whose script has to be fetched. If that fails or takes over a second, the page does the same search
itself, and the picture stands still meanwhile.

## Limits

- There's one game for each browser. New game in any tab replaces it in all of them.
- There's no Redo. Undo, New game and Play again can't be taken back, and New game doesn't warn that
  the game under way will be lost.
- Picks aren't saved, so a reload forgets them.
- A tab that's opened during your push answers it at once, and the first tab doesn't play that out.
- Of two pushes made in two tabs at the same moment, one is dropped with no notice.
- There's no notice of a damaged save. The page starts a new game, or stops at the first forbidden
  move.
- A forecast goes when the mouse leaves the pool, even to scroll the words of a long chain. The canvas
  always shows the whole chain.
- On a short phone, the words for each escape, and some of the picker, may need scrolling.
- On a small phone on its side, at 667×375 or less, the gauges' figures can run into each other.
- After a swipe from a column, or a press that's dragged off it, Enter there does nothing the first
  time.
- The advice for a refused pry can leave out a column where another hand could pry.
- A finger can't unpick a hand. That takes Escape.
- The hands on a crowded column cover each other's letters.

## The rules

SPEC.md gives the idea. The numbers and the details are this page's own.

- The pool has 7 columns, each 5 balls deep. A ball scores its depth, from 1 to 5, and only what's
  under at the end counts. Equal scores go to whoever pushed first, since the other had the last
  push.
- Each player has 3 hands and 12 balls: five with a lift of 1, four of 2, and three of 3.
- On a turn, one hand lets go of whatever it holds, and pushes a ball in at the top of another
  column. The balls that were there sink by one.
- **Squeeze.** A push into a full column squeezes its deepest ball out. That slides under the shorter
  neighboring stack that has room, or the left one on a tie, and flies if there's none. This isn't an
  escape, and throws off no hands. It comes before any escape, so a stack that was just let go of
  still counts as a neighbor.
- **Pry.** Twice a game, each player may pry as they push. That takes one of the rival's hands off the
  column pushed into, the earliest in the alphabet, and leaves it free. A pry is refused in rounds 11
  and 12, when the player has none left, or when the rival has no hand on that column.
- A push may both pry and squeeze. Escapes are judged only after both.
- Each hand on a column gives it 5 grip, whoever's hand it is. A column escapes when its balls'
  lift is more than that. If several are overloaded, the leftmost goes first.
- An escaping column throws off its hands. Its balls leave deepest first, and each slides under the
  shorter neighboring stack that has room, or the left one on a tie. The top ball flies out of the
  game, and so does any that has no such neighbor.

## What's proved

These are proved of the code that works out the game. That the page gives that code your choices, and
shows its answers, is only tested. For the proofs, rulebook.stet states the rules above a second time,
with its own numbers and sums.

**The pool**

- Every ball is always in exactly one place: waiting to be played, in a column, or flown out of the
  game. No column is more than 5 deep.
- Lift, grip and scores are whole numbers, added up as the rules say.
- A push puts the chosen ball on top, and sinks that column by one. A full column's deepest ball
  slides or flies as the rules say, and every other ball keeps its place.
- A pry frees exactly one hand, the rival's earliest on that column. Apart from that, a push moves
  only the hand that pushed, even if it squeezes.
- A column escapes only when its lift exceeds its grip, and the leftmost goes first. Each of its
  balls slides or flies as the rules say, and every other ball keeps its place.
- The hands on an escaping column come off, and all the others stay.
- Every chain of escapes ends, and leaves no column with more lift than grip.

**The game**

- A game starts with an empty pool, free hands, and each player's twelve balls and two pries.
- A move is refused just when the rules forbid it, and for a true reason. You're told that your hand
  is busy only if another could make the push. The wording of a refusal is only tested.
- If any hand is free, the offered hand is the earliest free one, whatever the ball, the Pry switch
  and the column, or with none aimed at. So it never lets go of a stack while a hand is free.
- For a given ball, column and Pry switch, the offered hand may make the push if any may. If all three
  are holding, no hand leaves a better lead, and of those that tie it's the one that has held on
  longest.
- A turn is its push, with any pry and squeeze, then its escapes one after another, and nothing else.
  Afterward, every stack has a hand on it, and no hand holds empty water.
- Nobody pries more than twice in a game, or after round 10. Each player has two pries less those that
  they've made, even after Undo or a reload.
- The players alternate, and there's always a move until twelve rounds are up, and none after. Only
  then is there a winner, who is the one with the higher score, or on a tie the one who pushed first.

**Undo, the chart and the save**

- The pool is always what the moves so far lead to from the start.
- Undo drops a person's last push and what came after it, and nothing earlier.
- The chart's numbers are the scores at the start and after each turn.
- A save that's read back unchanged gives the same game. One with a forbidden move is followed up to
  that move.
- A tab saves over the stored game if it's the one that the tab last saw, and otherwise leaves it
  alone. Reading and writing the browser's storage is only tested.
- When a tab hears of one more push, the rule that decides about your pick keeps it if that's your
  rival's, and clears it if it's yours. It clears it too if the game has got shorter, is empty, or has
  another opponent or starter. That the page follows this rule, and what it says of several changes at
  once, is only tested.

**The opponent**

- Its search for a move gives an allowed one, unless the game is over.
- It judges a push by the scores at the end of its whole chain. Of the moves that it considers, it
  picks one that makes sure of the best lead, as far ahead as it looks. It considers every move,
  but where a player has several hands free, or several on one column, it tries only the first.
- Those moves include both sides' squeezes and pries. It picks a pry only if that makes sure of a
  lead that none of them without a pry does.
- Hint asks nobody but the Lifeguard for a move, and no opponent is set to look further ahead. That
  each looks as far as it's set to, and that Hint lines up the answer, is only tested.

### Where the proofs stop

- They're about code that finishes. Nothing proves that the page never stops with an error, or that
  the opponent's search ends or is quick.
- The rulebook reads a hand's place and a count of pries through the code's `Pool.held_by` and
  `Pool.pries_left`, which are plain lookups.
- Apart from whom Hint asks, nothing is proved of the controls or the picture. So it isn't proved that
  a picked hand is never swapped, or that the push made is the one that was foretold.
- A browser has no lock on its storage. If two tabs move within a few milliseconds of each other,
  one of the two moves may be lost.

## What's only tested

- That the page plays at the strength that was picked, and that Hint lines up the Lifeguard's move.
  The tests use a position where each strength has different best moves, and check every move of
  one whole game.
- That the search loses nothing by trying one of two hands in the same place, compared with plain
  minimax over all the moves.
- That Plum and Hint answer within five seconds, at full strength, on a network that's stalled, slow,
  cut off or giving wrong answers. The scripts in test/ try those on the built page.
- When the page saves, and what the browser keeps: reloads, two tabs, a save from before pries, a
  damaged save and full storage.
- That the turn being shown is the duel's latest, and that a forecast starts from its position.
  These are the two `tested claim`s in session.stet.
- That a press makes only the push that was foretold, that only the arrows repeat, that Undo is on
  offer at every stage, and that each friend keeps their own pick.
- That the page's offer follows the column, the ball and the switch, that the buttons, the canvas, the
  gauges and the push all use that hand, and which held hand is marked when there's no push to judge
  by.
- That the offer never replaces a picked or hinted hand, that otherwise the marked hand is the earliest
  free one if there is one, and that the marked hand is the forecast's. These are `tested claim`s in
  aim.stet.
- That the pick itself is kept or cleared as it should be, in drawn runs of play in two tabs, and
  after each key or button that's pressed while Hint thinks.
- That on eight sizes of phone the answer to a tap is in view with the whole pool, and moves no
  button. On the seven whose panels are below the pool, it covers no ball or gauge. Phones were only
  emulated.
- That with forced colors, light or dark, the Pry switch and a picked ball or hand stand out, and every
  button's words can be read. A script in test/ compares pictures of Chromium's emulation.
- When the Pry switch goes on and off, and the advice for a refused pry. That it's never on for
  someone who has none left, or is too late, is another `tested claim` in aim.stet.
- The rest of the page: forecasts with their words and pink arrows, gauges, scores, the words for a
  tie, the drawing of the chart, which balls the canvas shows in a column, the paths of a pried hand
  and a squeezed ball, touch, keys, interrupted turns and six sizes of screen.

Generated games are also compared with a separate, plain model, beside cases worked by hand.

That the page submits only allowed moves is checked at run time. `session.play` would panic on any
other, and leave the duel as it was.

The Lifeguard's speed was measured by hand, in Chromium on a four-core computer. At 320 positions from
rounds 2 to 10, its slowest search took 0.4 seconds. It hasn't been timed on a phone.

The scenery was checked by eye. The code for the sounds runs in the tests, but nobody has heard it.

## The code

It's all in site/src. The scripts in test/ drive the built page in Chromium, for the network and forced
colors, which a page test can't reach.

| Part | Files |
|-|-|
| The rules, with no vars or views | pieces, pool, game, duel, opponent |
| The rules again, for proofs only | rulebook |
| From a turn to words and positions | story, beats, layout, scene, motion |
| The page's state | session, aim, keys, saving, sounds |
| The canvas | stage, painting, art/ |
| The controls | app, views/ |

It uses Stet's look, icons, dialog, tooltips and shortcuts. It leaves extra/undo, since a duel
already keeps its turns for the save and the chart, and toasts, since a refused move is explained in
the forecast's own panel for as long as it's aimed at. The page has no tables.
