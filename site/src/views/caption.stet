// On a short screen the commentary is out of sight, so this repeats its gist by the pool.
import ../aim
import ./gist { Objection, Swings, TapAgain }

// A screen reader already hears all of this from the commentary.
pub view Caption() {
  if aim.forecast is some(turn) {
    <div class="caption" aria-hidden="true">
      <Swings turn={turn}/>
      <TapAgain/>
    </div>
  } else if aim.objection is some(objection) {
    <Objection text={objection} class="caption" aria-hidden="true"/>
  }
}
