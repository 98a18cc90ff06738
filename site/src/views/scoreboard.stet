// The scores and the round, and where each player's twelve balls are.
import ../pieces { Player, round_count }
import ../session

pub view Scoreboard() {
  <div class="scoreboard">
    <Score player={:coral}/>
    <p class="round">"Round " <b>"{session.position.round()}"</b> " of {round_count}"</p>
    <Score player={:plum}/>
  </div>
}

view Score(player: Player) {
  live pool = session.shown_pool
  live waiting = @pool.supply.count(ball => ball.owner == player)
  live under = @pool.columns.sum(balls => balls.count(ball => ball.owner == player))
  live flown = @pool.flown.count(ball => ball.owner == player)

  <div class="score {player.name}">
    <b class="who">
      {player.label}
      if session.current.opponent != :friend {
        " "
        <small>
          if player == :coral { "you" } else { {session.current.opponent.label} }
        </small>
      }
    </b>
    <b class="points">"{@pool.score(player)}"</b>
    <small class="account">"{@waiting} left · {@under} under · {@flown} flown"</small>
  </div>
}
