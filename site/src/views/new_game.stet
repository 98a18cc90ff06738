// The dialog that sets up a game.
import widgets/dialog
import ../opponent { Opponent }
import ../pieces { Player }
import ../session

pub view NewGame(on.close) {
  var rival = session.current.opponent
  var first = session.current.first

  <dialog.Dialog aria-label="Set up a game" on.close={on.close()}>
    <form
      on.submit={
        session.start(@rival, @first)
        on.close()
      }
    >
      <h2>"New game"</h2>
      <fieldset>
        <legend>"You’re Coral. Who plays Plum?"</legend>
        for choice in Opponent.all {
          <label class="option plum">
            <input
              type="radio"
              name="opponent"
              aria-label={choice.label}
              checked={@rival == choice}
              on.change={@rival = choice}
            />
            <span><b>{choice.label}</b><small>{choice.about}</small></span>
          </label>
        }
      </fieldset>
      <fieldset>
        <legend>"Who pushes first, and wins a tie? The other has the last word."</legend>
        for player in Player.all {
          <label class="option {player.name}">
            <input
              type="radio"
              name="first"
              checked={@first == player}
              on.change={@first = player}
            />
            <b>"{player.label} starts"</b>
          </label>
        }
      </fieldset>
      <footer>
        <button type="button" on.click={on.close()}>"Cancel"</button>
        <button class="primary">"Dive in"</button>
      </footer>
    </form>
  </dialog.Dialog>
}
