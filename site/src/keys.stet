// The keyboard's shortcuts.
import widgets/shortcuts { Command }
import ./aim
import ./pieces { BallSize, Column, Hand, column_count }
import ./session

pub type Action = step(Int) | size(BallSize) | hand(Hand) | pry | stop_aiming | hint | undo

pub const commands: List<Command<Action>> = [
  Command { id: :step(-1), label: "Aim left", keys: "left" },
  Command { id: :step(1), label: "Aim right", keys: "right" },
  Command { id: :size(:small), label: "Small ball", keys: "s" },
  Command { id: :size(:medium), label: "Medium ball", keys: "m" },
  Command { id: :size(:large), label: "Large ball", keys: "l" },
  Command { id: :hand(0), label: "Hand A", keys: "a" },
  Command { id: :hand(1), label: "Hand B", keys: "b" },
  Command { id: :hand(2), label: "Hand C", keys: "c" },
  Command { id: :pry, label: "Pry on or off", keys: "p" },
  Command { id: :stop_aiming, label: "Stop aiming", keys: "escape" },
  Command { id: :hint, label: "Hint", keys: "h" },
  Command { id: :undo, label: "Undo", keys: "u" },
]

var listener = shortcuts.Listener()

pub fn handle(event: KeyEvent) {
  pressed = @listener.press(event, commands) else return

  // Only the arrows repeat while they're held. There's no Redo to mend a run of Undos.
  if event.repeat and pressed is not :step(_) { return }
  match pressed {
    :step(distance) => aim.focus_on(next_column(distance))
    :size(size) => aim.pick_size(size)
    :hand(hand) => aim.pick_hand(hand)
    :pry => aim.switch_pry()
    :stop_aiming => aim.stop_aiming_and_unpick_hand()
    :hint => aim.hint()
    :undo => session.undo()
  }
}

// Aiming starts in the middle, and wraps round at the walls.
fn next_column(distance: Int) -> Column {
  aimed = aim.column else return column_count / 2
  (aimed + distance).floor_mod(column_count)
}
