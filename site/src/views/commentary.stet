// The panel that says whose turn it is, what a move would do, and what the last one did.
import ../aim
import ../game { Turn }
import ../session
import ../showing
import ../story
import ./gist { Objection, Swings, TapAgain }

pub view Commentary() {
  <section
    class="panel commentary {session.position.mover.name}"
    aria-label="Commentary"
    aria-live="polite"
  >
    if showing.playback is some(playback) {
      <h2>"{session.position.mover.label} pushes"</h2>
      <Story turn={playback.turn}/>
    } else if aim.forecast is some(turn) {
      <h2>"Looking ahead" <TapAgain/></h2>
      <Story turn={turn}/>
    } else if session.position.is_over() and session.current.turns.last() is some(turn) {
      <h2>"The last push"</h2>
      <Story turn={turn}/>
    } else {
      <Prompt/>
    }
  </section>
}

fn whose_turn() -> Text {
  if session.is_thinking { return "Plum is thinking…" }
  if session.current.opponent != :friend { return "Your turn" }
  "{session.position.mover.label}’s turn"
}

view Prompt() {
  <h2>{whose_turn()}</h2>
  if session.is_thinking {
    <p>"It follows every chain of escapes to its end."</p>
  } else if aim.objection is some(objection) {
    <Objection text={objection}/>
  } else if session.current.turns.last() is some(turn) {
    <p>"Choose a column. The last move:"</p>
    <Story turn={turn}/>
  } else {
    <p>"Choose a column to push a ball under."</p>
    <ul>
      <li>"Each ball " <b>"scores its depth"</b> ", and a new one sinks the rest."</li>
      <li>"A ball’s number is its " <b>"lift"</b> ". A hand grips 5."</li>
      <li>"More lift than grip, and the column " <b>"erupts"</b> "."</li>
    </ul>
  }
}

view Story(turn: Turn) {
  <div class="swings"><Swings turn={turn}/></div>
  <p class="push">{story.push_text(turn)}</p>
  if story.pry_text(turn) is some(text) { <p class="rough">{text}</p> }
  if story.squeeze_text(turn) is some(text) { <p class="rough">{text}</p> }
  if turn.escapes.is_empty() {
    <p class="holds">"Every column holds."</p>
  } else {
    <ol>
      for link in 0..turn.escapes.size {
        <li><b>{story.cause_text(turn, link)}</b> " {story.effect_text(turn, link)}"</li>
      }
    </ol>
  }
}
