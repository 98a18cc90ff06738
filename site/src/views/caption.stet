// On a short screen the commentary is out of sight, so this repeats its gist by the pool.
import ../aim
import ../pieces { Player }

// A screen reader already hears all of this from the commentary.
pub view Caption() {
  if aim.forecast is some(turn) {
    <div class="caption" aria-hidden="true">
      for player in Player.all {
        <p class="foretold {player.name}">
          "{player.label} {turn.before.pool.score(player)} → "
          <b>"{turn.after.pool.score(player)}"</b>
        </p>
      }
      <small>"Tap the column again to push"</small>
    </div>
  } else if aim.objection is some(objection) {
    <p class="caption refusal" aria-hidden="true">{objection}</p>
  }
}
