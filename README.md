# Hold It Under

A poolside duel on a 2D canvas. Two three-armed bathers take turns pushing beach balls under, and
the deeper collection after twelve rounds wins. Play the page, at one of three strengths, or a
friend on the same screen.

It's written in Stet, whose pages are experimental. It has been tried only in Chromium.

    stet run --watch    # serves the page, and prints its address
    stet test           # needs Node 22.15 or later, and Chromium
    stet prove

Pick a ball and a hand, and point at a column. The page shows the whole chain of escapes that the
push would set off, and the scores that it would leave. Click to push. On a touch screen, tap once
to look and again to push. On a keyboard, use the arrows and Enter, and see Rules for the other keys.

Hint lines up the move that the strongest opponent would make. Undo goes back to before your last
push. The game survives a reload, and if two tabs are playing, the one that moved last is kept.

## The rules

SPEC.md gives the idea. The numbers and the details are this page's own.

- The pool has 7 columns, each 5 balls deep. A ball scores its depth, from 1 to 5, and only what's
  under at the end counts. Equal scores are a draw.
- Each player has 3 hands and 12 balls: five with a lift of 1, four of 2, and three of 3.
- On a turn, one hand lets go of whatever it holds, and pushes a ball in at the top of another
  column that isn't full. The balls that were there sink by one.
- Each hand on a column gives it 5 grip, whoever's hand it is. A column escapes when its balls'
  lift is more than that. If several are overloaded, the leftmost goes first.
- An escaping column throws off its hands. Its balls leave deepest first, and each slides under the
  shorter neighboring stack that has room, or the left one on a tie. The top ball flies out of the
  game, and so does any that has no such neighbor.

## What's proved

Lift and grip are `Int`s. The claims are in pool.stet, game.stet and opponent.stet.

- Every ball is always in exactly one place: the supply, a column or the deck. No column is more
  than 5 deep.
- A column escapes only when its lift exceeds its grip. In an eruption, a ball keeps its place
  unless its own column escapes.
- Every chain of escapes ends, and leaves no column with more lift than grip.
- A push puts the chosen ball on top, sinks that column by one, and moves only the hand that pushed.
- The players alternate, and no move is accepted after twelve rounds. Only then is there a winner,
  who is the one with the higher score.
- The opponent's `judge` is only ever given a pool whose chain of escapes is over.

## What's only tested

- Adding up lift, grip and scores, which the claims above take on trust, and which way each loose
  ball goes. Generated games are compared with a separate, plain model, beside cases worked by hand.
- Which moves are refused, and that there's always one to make.
- That the opponent picks a best move for how far it looks, compared with plain minimax.
- The page: forecasts, gauges, scores, the chart, which balls the canvas shows in a column, touch,
  keys, saving, interrupted turns and six sizes of screen.

The scenery was checked by eye. The code for the sounds runs in the tests, but nobody has heard it.

## The code

It's all in site/src.

| Part | Files |
|-|-|
| The rules, with no vars or views | pieces, pool, game, duel, opponent |
| From a turn to words and positions | story, beats, layout, scene, motion |
| The page's state | session, aim, keys, saving, sounds |
| The canvas | stage, painting, art/ |
| The controls | app, views/ |

It uses Stet's look, icons, dialog, tooltips and shortcuts. It leaves extra/undo, since a duel
already keeps its turns for the save and the chart, and toasts, since a refused move is explained in
the forecast's own panel for as long as it's aimed at. The page has no tables.
