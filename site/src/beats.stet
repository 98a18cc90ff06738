// A turn is shown as a series of beats: the push, and then a strain and a burst for each escape.
import ./game { Turn }
import ./pieces { Column }
import ./pool { Pool }

// A push is rough if it pries or squeezes.
pub table BeatKind | length: Duration {
  reach            | 550ms
  push             | 700ms
  rough_push       | 1550ms
  strain           | 500ms
  burst            | 1200ms
}

// A rough push begins with a plain one, which takes this share of it: about 700 of the 1550 ms. The
// rest lets a pried hand and a squeezed ball get away.
pub const share_of_push = 0.45

pub data Beat { kind: BeatKind, column: Column, from: Pool, to: Pool }

// A person has already carried the ball to its column while aiming, but the page has yet to.
pub fn reach_for(turn: Turn) -> Beat {
  Beat { kind: :reach, column: turn.move.column, from: turn.before.pool, to: turn.before.pool }
}

pub fn beats_of(turn: Turn) -> List<Beat> {
  // The picture goes from the pool before the turn to the one after it, with no jump.
  claim result.size == 1 + 2 * turn.escapes.size
  claim result[0].from == turn.before.pool and result[result.size - 1].to == turn.after.pool
  claim every index in 1..result.size { result[index].from == result[index - 1].to }

  kind: BeatKind = if turn.move.pries or turn.before.pool.is_full(turn.move.column) {
    :rough_push
  } else {
    :push
  }

  var beats: List<Beat> = [
    Beat { kind, column: turn.move.column, from: turn.before.pool, to: turn.pool_after(0) },
  ]
  for index, escape in turn.escapes {
    invariant beats.size == 1 + 2 * index and beats[2 * index].to == turn.pool_after(index)

    (column, from) = (escape.column, escape.before)
    beats.push(Beat { kind: :strain, column, from, to: from })
    beats.push(Beat { kind: :burst, column, from, to: turn.pool_after(index + 1) })
  }

  beats
}
