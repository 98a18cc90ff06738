// One frame of the picture, painted from back to front.
import ./aim
import ./art/arms
import ./art/balls
import ./art/bathers { Mood }
import ./art/brush { Pen }
import ./art/confetti
import ./art/forecast
import ./art/garden
import ./art/water
import ./layout { Extent }
import ./pieces { Player }
import ./scene { Scene }
import ./session
import ./showing

pub fn paint(pen: Pen, extent: Extent, picture: Scene, time: F64) {
  garden.draw(pen, extent, time)
  for player in Player.all { bathers.draw_chair(pen, picture, player) }
  water.draw_basin(pen, time)
  if aim.forecast is some(turn) { forecast.draw_lanes(pen, turn) }
  for pose in picture.balls.filter(pose => not pose.is_near()) { balls.draw(pen, pose) }
  for pose in picture.hands { arms.draw_arm(pen, picture, pose, time) }
  for player in Player.all { bathers.draw(pen, picture, player, mood_of(player), time) }
  for pose in picture.balls.filter(pose => pose.is_near()) { balls.draw(pen, pose) }
  water.draw_surface(pen, time)
  for pose in picture.hands { arms.draw_glove(pen, pose) }
  if session.position.winner() is some(winner) { confetti.draw(pen, extent, winner, time) }
  if aim.forecast is some(turn) { forecast.draw_routes(pen, turn, time) }
}

fn mood_of(player: Player) -> Mood {
  if session.position.winner() is some(winner) {
    return if player == winner { :delighted } else { :glum }
  }

  if aim.forecast is some(turn) and turn.after.pool.score(player) < turn.before.pool.score(player) {
    return :worried
  }

  if session.is_thinking and player == :plum { return :thinking }
  playback = showing.playback else return :calm
  beat = playback.beat
  match beat.kind {
    :reach | :push => :calm
    :rough_push => if player == playback.turn.before.mover { :calm } else { :worried }
    :strain => :worried
    :burst => if beat.to.score(player) < beat.from.score(player) { :glum } else { :delighted }
  }
}
