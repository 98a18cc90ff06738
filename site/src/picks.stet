// What each player has picked in this tab. Short of their choosing again, or asking for Hint, a
// pick goes only by one of the `after_` functions here.
import ./duel { Duel }
import ./pieces { BallSize, Hand, Player }

pub data Pick { size: BallSize = :small, hand: Hand? = none, pries: Bool = false }

// Each player has their own, since friends share the picker.
var by_player = [Pick {}; 2]

pub fn of(player: Player) -> Pick { @by_player[Int(player)] }
pub fn set(player: Player, pick: Pick) { @by_player[Int(player)] = pick }

pub fn after_escape_key(player: Player) { keep_ball_and_switch(player) }

pub fn after_push(pusher: Player) { keep_only_ball(pusher) }

pub fn after_undo() {
  for player in Player.all { keep_only_ball(player) }
}

pub fn after_new_game() {
  for player in Player.all { keep_nothing(player) }
}

pub fn after_change_in_other_tab(earlier: Duel, now: Duel) {
  for player in Player.all {
    if not has_only_rival_pushed(player, earlier, now) { keep_only_ball(player) }
  }
}

fn keep_ball_and_switch(player: Player) { set(player, Pick { ..of(player), hand: none }) }

// Once the position has changed, a hand may no longer hold what it did when it was picked, and a
// pry may no longer be wanted. But a player often wants another ball like the last.
fn keep_only_ball(player: Player) { set(player, Pick { size: of(player).size }) }

fn keep_nothing(player: Player) { set(player, Pick {}) }

// Whether nothing but a push by the person's rival has happened between the two duels.
fn has_only_rival_pushed(person: Player, earlier: Duel, now: Duel) -> Bool {
  spec is_same_game = now.opponent == earlier.opponent and now.first == earlier.first

  // A rival's push never clears a pick, and the person's own always does.
  claim if is_same_game and now.is_person(person) and now.turns.last() is some(turn) {
    if now.turns[..now.turns.size - 1] == earlier.turns { result == (turn.before.mover != person) }
  }

  // So do Undo and a new game.
  claim if now.turns.size < earlier.turns.size or now.turns.is_empty() or not is_same_game {
    not result
  }

  if now.opponent != earlier.opponent or now.first != earlier.first { return false }
  if now.turns.is_empty() or now.turns.size < earlier.turns.size { return false }

  settled = settled_turn_count(earlier)
  now.turns[..settled] == earlier.turns[..settled]
    and now.turns[settled..].all(turn => turn.before.mover != person)
}

// The turns up to and including a person's last push. The page's answer to that isn't settled,
// since it may have made another in a second tab at the same moment.
fn settled_turn_count(duel: Duel) -> Int {
  last = duel.turns.find_last_where(turn => duel.is_person(turn.before.mover)) else return 0
  last + 1
}
