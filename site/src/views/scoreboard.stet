// The scores and the round, each player's balls and pries, and who would win a tie.
import ../pieces { Player, round_count }
import ../session

pub view Scoreboard() {
  <div class="scoreboard">
    <Score player={:coral}/>
    <p class="round">"Round " <b>"{session.position.round()}"</b> " of {round_count}"</p>
    <Score player={:plum}/>
  </div>
}

view Score(player: Player) {
  live pool = session.shown_pool
  live waiting = @pool.supply.count(ball => ball.owner == player)
  live under = @pool.columns.sum(balls => balls.count(ball => ball.owner == player))
  live flown = @pool.flown.count(ball => ball.owner == player)

  <div class="score {player.name}">
    <b class="who">
      {player.label}
      if session.current.opponent != :friend {
        " "
        <small>
          if player == :coral { "you" } else { {session.current.opponent.label} }
        </small>
      }
    </b>
    <b class="points">"{@pool.score(player)}"</b>
    <small class="perks">
      <span class="pries">"{@pool.pries_left(player).with_noun("pry", "pries")}"</span>
      if session.position.tie_winner == player { " · " <span class="tie">"wins a tie"</span> }
    </small>
    <small class="account">"{@waiting} left · {@under} under · {@flown} flown"</small>
  </div>
}
