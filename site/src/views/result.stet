// The end of a game: who won, and how the scores rose and fell.
import ../pieces { Player, round_count }
import ../session

pub view Banner(winner: Player) {
  live scores = Player.all.map(player => session.position.pool.score(player)).sorted()

  <div class="banner {winner.name}" role="status">
    <b>{verdict(winner)}</b>
    <span>"{@scores[1]} to {@scores[0]}"</span>
    if @scores[0] == @scores[1] {
      <span>"{winner.label} pushed first,"<br/>" and so takes the tie."</span>
    }
  </div>
}

fn verdict(winner: Player) -> Text {
  if winner == :coral and session.current.opponent != :friend { return "You win!" }
  "{winner.label} wins!"
}

pub view Summary() {
  live next_first = session.current.first.rival()

  <section class="panel summary" aria-label="Summary">
    <h2>"How the tide turned"</h2>
    <Chart/>
    <button class="primary" on.click={session.start(session.current.opponent, @next_first)}>
      "Play again"
    </button>
    <small>"{@next_first.label} will push first."</small>
    <button on.click={session.undo()}>"Undo"</button>
  </section>
}

view Chart() {
  live highest = Player.all.flat_map(player => session.current.score_history(player)).max() else 0

  <svg viewBox="0 0 276 130" role="img" aria-label="Each player’s score after every push">
    for index, level in [0, @highest] key index {
      <line x1="26" x2="266" y1={chart_y(level, @highest)} y2={chart_y(level, @highest)}/>
      <text x="20" y={chart_y(level, @highest) + 4} text-anchor="end">"{level}"</text>
    }
    <text x="26" y="127">"Round 1"</text>
    <text x="266" y="127" text-anchor="end">"Round {round_count}"</text>
    for player in Player.all {
      <polyline
        class={player.name}
        points={chart_points(session.current.score_history(player), @highest)}
      />
    }
  </svg>
}

fn chart_y(score: Int, highest: Int) -> Int { 110 - 100 * score / max(highest, 1) }

fn chart_points(scores: [Int], highest: Int) -> Text {
  List.filled_by(scores.size, turn => "{26 + 10 * turn},{chart_y(scores[turn], highest)}").join(" ")
}
