// Hold It Under, a poolside duel with too few hands.
import ./keys
import ./session
import ./stage { Stage }
import ./views/caption { Caption }
import ./views/columns { Columns }
import ./views/commentary { Commentary }
import ./views/picker { Picker }
import ./views/result { Banner, Summary }
import ./views/scoreboard { Scoreboard }
import ./views/tools { Tools }

view Page() {
  <main class="light" on.keydown={keys.handle(event)}>
    <header class="top">
      <h1>"Hold It " <span>"Under"</span></h1>
      <Scoreboard/>
      <Tools/>
    </header>
    <div class="poolside">
      <Stage>
        <Columns/>
        <Caption/>
        if session.position.winner() is some(winner) { <Banner winner={winner}/> }
      </Stage>
      if session.position.is_over() { <Summary/> } else { <Picker/> }
      <Commentary/>
    </div>
  </main>
}
