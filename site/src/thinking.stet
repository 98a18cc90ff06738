// The page's own pushes, and running the search for them and for Hint.
import worker
import ./opponent { Opponent }
import ./other_tabs
import ./pool { Move }
import ./session

task answer {
  run while session.is_thinking
  restart on session.current, other_tabs.is_following

  // The answer is left to the tab that the push was made in, unless that seems to have been closed.
  // The longest chain takes it 14 seconds to show.
  await sleep(if other_tabs.is_following { 20s } else { 400ms })
  if await move_of(session.current.opponent) is some(move) { session.play(move) }
}

// The search runs in a worker, so that the picture keeps moving. Without one, it runs here.
pub fn move_of(thinker: Opponent) -> Move? {
  foresight = try thinker.foresight
  (searched, seed) = (session.position, Random.below(1_000_000))
  if await is_worker_ready()
      and await worker.run(() => opponent.choose(searched, foresight, seed: seed)) is some(best) {
    return best
  }

  found = opponent.choose(searched, foresight, seed: seed)

  // Any key or tap that came during the search is heard first, since it may cancel it.
  await sleep(50ms)
  found
}

// A new worker has to fetch its script, which may never come. Only that wait is limited, so that a
// slow device doesn't throw away a search that's under way.
fn is_worker_ready() -> Bool {
  await race(
    () => await worker.run(() => true) else false,
    () => {
      await sleep(1s)
      false
    },
  )
}
