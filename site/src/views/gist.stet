// The answer to an aim, in the few words that both the commentary and the caption show.
import ../game { Turn }
import ../pieces { Player }

// Each player's score before the turn and after it.
pub view Swings(turn: Turn) {
  for player in Player.all {
    <p class="swing {player.name}">
      "{player.label} {turn.before.pool.score(player)} → "
      <b>"{turn.after.pool.score(player)}"</b>
    </p>
  }
}

pub view TapAgain() {
  <small class="touch-only">"Tap the column again to push"</small>
}

pub view Objection(text: Str, ...p) {<p class="objection" ...>{text}</p>}
