// The choice of a ball and a hand, and whether to pry.
import icons { Icon }
import ../aim
import ../pieces { BallSize, Hand, all_hands, last_round_to_pry, letter_of }
import ../session

pub view Picker() {
  <section class="panel picker {aim.player.name}" aria-label="Ball and hand">
    <h2>"Pick a ball"</h2>
    <div class="choices">
      for size in BallSize.all { <BallButton size={size}/> }
    </div>
    <h2>"Pick a hand"</h2>
    <div class="choices">
      for hand in all_hands { <HandButton hand={hand}/> }
    </div>
    <div class="actions">
      <PrySwitch/>
      <button disabled={not session.current.can_take_back()} on.click={session.undo()}>
        "Undo"
      </button>
      <button disabled={not session.can_move} aria-busy={aim.hint.running} on.click={aim.hint()}>
        "Hint"
      </button>
      <button class="primary" disabled={aim.forecast is none} on.click={aim.push_as_foretold()}>
        "Push it"
      </button>
    </div>
  </section>
}

view BallButton(size: BallSize) {
  live stock = session.shown_pool.stock(aim.player, size)

  <button
    class="plain choice"
    aria-label="{size.label} ball"
    aria-description="Lift {size.lift}, {@stock} left"
    aria-pressed={aim.size == size}
    disabled={@stock == 0}
    on.click={aim.pick_size(size)}
  >
    <span class="ball lift-{size.lift}">"{size.lift}"</span>
    <small>"{@stock} left"</small>
  </button>
}

view HandButton(hand: Hand) {
  live held = session.shown_pool.held_by(aim.player, hand)
  live whereabouts = if @held is some(column) { "on {column + 1}" } else { "free" }

  <button
    class="plain choice"
    aria-label="Hand {letter_of(hand)}"
    aria-description={@whereabouts}
    aria-pressed={aim.marked_hand == hand}
    on.click={aim.pick_hand(hand)}
  >
    <span class="hand">
      <Icon name={if @held is none { icons.hand } else { icons.hand_grab }}/>{letter_of(hand)}
    </span>
    <small>{@whereabouts}</small>
  </button>
}

view PrySwitch() {
  live note = match aim.bar_to_prying {
    none => "{session.shown_pool.pries_left(aim.player)} left"
    some(:too_late_to_pry) => "Not after round {last_round_to_pry}"
    else => "None left"
  }

  <button
    class="plain pry"
    role="switch"
    aria-label="Pry"
    aria-description={@note}
    aria-checked={aim.pries}
    disabled={aim.bar_to_prying is not none}
    on.click={aim.switch_pry()}
  >
    <span class="track"></span>
    <b>"Pry"</b>
    <small>{@note}</small>
  </button>
}
