# Hold It Under

Hold It Under is a poolside duel in a web page. Two three-armed bathers, Coral and Plum, take turns
pushing beach balls under the water. Deeper balls score more, but a stack stays down only while
enough hands hold it, and every new grip lets go of an old one.

You play Coral. Plum is played by a friend on the same screen, or by the page at one of three
strengths. The Paddler judges only its own push, the Swimmer expects your best reply, and the
Lifeguard plans two rounds ahead.

## The rules

SPEC.md gives the idea. The numbers and the details are this page's own.

- **The pieces.** The pool has 7 columns, each 5 balls deep. Each player has 3 hands, called A, B
  and C, and 12 balls. Five are small, with a lift of 1, four are medium, with 2, and three are
  large, with 3.
- **Push.** On your turn, one of your hands lets go of whatever it holds, and pushes a ball in at
  the top of another column, which it then holds. The balls that were there sink by one.
- **Escape.** Each hand on a column gives it 5 grip, whoever's hand it is. A column escapes when its
  balls' lift is more than its grip. It throws off its hands, its balls come loose, deepest first,
  and the top one flies out of the game. That can overload a neighbor, and so set off a chain of
  escapes. If several columns are overloaded, the leftmost goes first.
- **Loose balls.** A loose ball slides under the shorter neighboring stack that has room, or the
  left one on a tie. It flies out of the game if both sides are empty, full or a wall.
- **Squeeze.** A push into a full column squeezes its deepest ball loose. This isn't an escape, and
  throws off no hands.
- **Pry.** Twice a game, but not in rounds 11 and 12, you may pry as you push into a column that
  your rival holds. One of their hands there comes free, the earliest in the alphabet.
- **The order.** A push may both pry and squeeze, and escapes are judged only after both. So a
  squeezed ball can slide under a stack that was just let go of.
- **Winning.** A round is one push by each player. A ball scores its depth, from 1 at the surface to
  5 on the floor, and the higher score after twelve rounds wins. Only what's still under counts. A
  tie goes to whoever pushed first, since the other had the last push.

## Playing

You need Stet, and Node 22.15 or later. Run this, and open the address that it prints:

    stet run --watch

Your first game is against the Paddler. The New game button lets you choose who plays Plum, and who
pushes first.

Pick a ball, and a hand if you like, and point at a column. The page shows a forecast of the whole
chain of escapes and the scores that it would leave, or says why the push is refused. Click to push.
A press on a column whose forecast isn't showing only brings that up, so on a touch screen you tap
twice. On a keyboard, aim with the arrows and push with Enter. The Rules button lists the other
keys.

The gauge under each column gives its lift and its grip. The scoreboard shows each player's pries,
and who would win a tie. On a short phone, a caption by the pool repeats the gist of the forecast or
the refusal.

### An example

Press New game, choose Friend and Coral starts, and press Dive in. Then, for each row, pick the ball
and the hand, and click the column.

| Player | Ball | Hand | Column | That column's gauge | Coral's score | Plum's score |
|-|-|-|-|-|-|-|
| Coral | Large | A | 4 | 3 / 5 | 1 | 0 |
| Plum | Small | A | 3 | 1 / 5 | 1 | 1 |
| Coral | Large | B | 4 | 6 / 10 | 3 | 1 |
| Plum | Small | B | 3 | 2 / 10 | 3 | 3 |
| Coral | Small | A | 7 | 1 / 5 | 4 | 3 |

In the last push, hand A lets go of column 4. That leaves a lift of 6 against a grip of 5, so the
column escapes. Its top ball flies, and the other slides under Plum's two in column 3. There it
scores 3 for Coral, and Plum's hands are holding it down.

### Pry, Hint and Undo

To pry, turn on the Pry switch, or press P, before you push. The switch can't be turned on once you
may no longer pry. The forecast marks a pried hand and a squeezed ball's way in pink.

The Hint button lines up the move that the Lifeguard would make, with its ball, hand, column and Pry
switch, and leaves the push to you. The later choice wins. Hint replaces what you'd picked, and
picking a ball or a hand, or switching Pry, cancels a Hint that hasn't arrived. Aiming doesn't
cancel it. Hint and the page's opponents spend a pry only when, as far as they look, it makes sure
of a better lead than every move without one. Your lead is your score less your rival's.

Undo goes back to before your last push, even once the game is over, and gives back the pries that
it undoes.

### The offered hand

If you haven't picked a hand, the page offers one, which follows the column, the ball and the Pry
switch.

1. If you have a free hand, it offers the earliest, and lets go of nothing.
2. If all three are holding, it offers the one that may make the push and leaves the best lead once
   the escapes are over. It doesn't look ahead to your rival's answer. Between equals, it takes the
   one that has held on longest.
3. While no column is aimed at, or no hand may make the push, it offers the one that has held on
   longest, passing over any that holds the column. If they all hold it, it marks A.

### How long a pick lasts

A pick is a ball, a hand and the Pry switch. Each player has their own in each tab. A hand that you
picked, or that Hint lined up, is never swapped for another, and your rival's push changes none of
your pick, whichever tab it's made in.

- The Escape key unpicks your hand, and leaves the ball and the switch.
- Your push, Undo or a new game unpicks your hand and turns the switch off, in every tab.
- The ball stays picked until you choose another, or start a new game in that tab. While you have
  none of that size, the smallest that you do have is marked.

### Saving, tabs and the network

The game survives a reload. A save that has no record of pries opens with two for each player. If a
move can't be saved, the page says so, and the game goes on in that tab alone.

Every tab shows the same game, and you can play it in any of them. The page answers in the tab where
you pushed, or after 20 seconds in another, if that one has gone.

Once the page has loaded, a game can be finished without the network. Plum and Hint think in a
worker, whose script has to be fetched. If that fails or takes over a second, the page does the same
search itself, and the picture stands still meanwhile.

## Limits

- Stet's pages are experimental, and this one has been tried only in Chromium.
- There's one game for each browser. New game in any tab replaces it in all of them.
- There's no Redo. Undo, New game and Play again can't be taken back, and New game doesn't warn that
  the game under way will be lost.
- Picks aren't saved, so a reload forgets them.
- A tab that's opened during your push answers it at once, and the first tab doesn't play that out.
- A browser has no lock on its storage. Of two pushes made in two tabs within a few milliseconds,
  one is dropped with no notice.
- There's no notice of a damaged save. The page starts a new game, or stops at the first forbidden
  move.
- A forecast goes when the mouse leaves the pool, even to scroll the words of a long chain. The
  canvas always shows the whole chain.
- On a short phone, the words for each escape, and some of the picker, may need scrolling.
- On a small phone on its side, at 667×375 or less, the gauges' figures can run into each other.
- After a swipe from a column, or a press that's dragged off it, Enter there does nothing the first
  time.
- The advice for a refused pry can leave out a column where another hand could pry.
- A finger can't unpick a hand. That takes the Escape key.
- The hands on a crowded column cover each other's letters.

## What's proved

These are proved of the code that works out the game, against rulebook.stet, which states the rules
a second time with its own numbers and sums.

- **The pool.** Every ball is always in exactly one place, and no column is more than 5 deep. Lift,
  grip and scores are whole numbers, added up as the rules say. A push, a pry, a squeeze and an
  escape each move the balls and hands that the rules say, and no others. Every chain of escapes
  ends, and leaves no column overloaded.
- **The game.** It starts as the rules say, and the players alternate. A turn is its push and then
  its escapes, and leaves a hand on every stack and none on empty water. A move is refused just when
  the rules forbid it, and for a true reason. You're told that your hand is busy only if another
  could make the push. There's always a move until twelve rounds are up, and only then a winner, who
  is the one that the rules name. The limits on pries, and the count of those left, hold after Undo
  or a reload too.
- **The offered hand.** It follows points 1 and 2 above, and may make the push if any hand may.
- **Undo and the chart.** The pool is always what the moves so far lead to. Undo drops a person's
  last push and what came after it, and nothing earlier. The chart at the end of a game is given the
  true scores at the start and after each turn.
- **The save.** One that's read back unchanged gives the same game, and one with a forbidden move is
  followed up to that move. A tab saves over the stored game just if it's the one that the tab last
  saw.
- **Picks in other tabs.** When a tab hears of one more push, the rule that decides about your hand
  and switch keeps them if the push is your rival's, and clears them if it's yours. It clears them
  too if the game has got shorter, is empty, or has another opponent or starter.
- **The search.** It gives an allowed move, unless the game is over. Judging each push by the end of
  its chain, it picks a move that makes sure of the best lead as far as it looks, and a pry only if
  no move without one does as well. It considers every move of both sides, but where a player has
  several hands free, or several on one column, it tries only the first. Hint asks nobody but the
  Lifeguard, and no opponent is set to look further.

The proofs are about code that finishes. Nothing proves that the page never stops with an error, or
that the search ends or is quick. The rulebook reads a hand's place and a count of pries through the
code's own lookups, `Pool.held_by` and `Pool.pries_left`.

## What's only tested

Apart from whom Hint asks, nothing is proved of the controls or the picture. That the page gives the
proved code your choices, and shows its answers, is only tested. The tests cover:

- **The controls.** A press makes only the push that was foretold, with the hand that's marked, and
  a picked hand is never swapped. Picks, Hint, the Pry switch and Undo behave as described above, by
  mouse, touch and keys, and in drawn runs of play in two tabs. Only the arrows repeat. Six `tested
  claim`s in aim.stet and session.stet are checked after every event in the tests.
- **What's shown.** That's the forecasts, the wording of refusals and advice, the gauges, the
  scores, the chart, the balls on the canvas, and how a turn plays out or is interrupted.
- **Storage.** That's reading and writing it, reloads, a tab that hears of several changes at once,
  old and damaged saves, and full storage.
- **The opponents.** Each of them, and Hint, looks as far as it's set to. The search loses nothing
  by trying one of two hands in the same place, compared with plain minimax. Plum and Hint answer
  within five seconds, at full strength, on a network that's stalled, slow, cut off or giving wrong
  answers.
- **Screens.** The page fits six sizes of screen. On eight sizes of phone, the answer to a tap is in
  view with the whole pool, and moves no button. On the seven whose panels are below the pool, it
  covers no ball or gauge. With forced colors, light or dark, the Pry switch and the picks stand
  out, and every button's words can be read. Phones and forced colors were only emulated.

Generated games are also compared with a separate, plain model. That the page submits only allowed
moves is checked on every call: `session.play` would panic on any other, and leave the duel as it
was.

The Lifeguard's speed was measured by hand, in Chromium on a four-core computer. At 320 positions
from rounds 2 to 10, its slowest search took 0.4 seconds. It hasn't been timed on a phone. The
scenery was checked by eye. The code for the sounds runs in the tests, but nobody has heard it.

## The code

    stet test --scripts # needs Chromium too
    stet prove

| Part | Files in site/src |
|-|-|
| The rules, with no vars or views | pieces, pool, game, duel, offer, opponent |
| The rules again, for proofs only | rulebook |
| From a turn to words and positions | story, beats, layout, scene, motion |
| The duel on the page | session, saving, other_tabs, showing, thinking, sounds |
| The move that's being put together | picks, aim, keys |
| The canvas | stage, painting, art/ |
| The controls | app, views/ |
| What the tests share | notation.tests, driving.tests, canvas.tests |

rulebook.stet, the other spec functions and the tests' plain models repeat the rules on purpose, so
keep them apart from the code that they check. The scripts in test/ drive the built page in
Chromium, for the network and forced colors, which a page test can't reach.

The page uses Stet's look, icons, dialog, tooltips and shortcuts. It leaves extra/undo, since a duel
already keeps its turns for the save and the chart, and toasts, since a refused move is explained in
the forecast's own panel for as long as it's aimed at. It has no tables.
