// The dialog that explains the game.
import widgets/dialog
import widgets/shortcuts
import ../keys
import ../pieces { grip_of_hand, last_round_to_pry, pool_depth }

pub view Rules(on.close) {
  <dialog.Dialog class="rules" aria-labelledby="rules-title" on.close={on.close()}>
    <h2 id="rules-title" tabindex="-1" autofocus>"How to play"</h2>
    <p>
      "A ball scores its depth, from 1 at the surface to {pool_depth} on the floor. "
      <b>"Only what’s still under after twelve rounds counts."</b>
      " Equal scores go to whoever pushed first, since the other had the last push."
    </p>
    <h3>"Push"</h3>
    <p>
      "On your turn, one of your three hands lets go of whatever it holds, and pushes a ball "
      "into another column. The balls that were there all sink by one."
    </p>
    <p>
      "If you don’t pick a hand, the page offers your earliest free one. If all three are holding, it "
      "offers the one that leaves you the best lead, once the push you’re aiming and all its escapes "
      "are over. Between equals, it takes the one that has held on longest. Only Hint looks ahead to "
      "your rival’s answer. A hand that you picked, or that Hint lined up, is never swapped."
    </p>
    <h3>"Squeeze"</h3>
    <p>
      "Push into a full column, and its deepest ball is squeezed out. It slides under the shorter "
      "stack beside it that has room, or the left one on a tie, and flies if there’s none. No hands "
      "are thrown off. It comes before any escape, so a stack that you just let go of still counts."
    </p>
    <h3>"Pry"</h3>
    <p>
      "Twice a game, but not after round {last_round_to_pry}, you may switch Pry on and push into a "
      "column that your rival holds. One of their hands there comes free, the earliest in the "
      "alphabet. A push may both pry and squeeze, and escapes are judged only after both."
    </p>
    <h3>"Hold"</h3>
    <p>
      "The numbers on a column’s balls add up to its lift. Each hand on it gives {grip_of_hand} "
      "grip, whoever’s hand it is. The column escapes only when its lift is more than its grip."
    </p>
    <h3>"Erupt"</h3>
    <ul>
      <li>"An escaping column throws off its hands, and its top ball flies out for good."</li>
      <li>
        "The rest go deepest first, each sliding under the shorter stack beside it, or the left "
        "one on a tie. A ball flies too if both sides are empty or full."
      </li>
      <li>"That can overload a neighbor in turn. If two are overloaded, the left goes first."</li>
    </ul>
    <p class="tip">
      "Letting go can be an attack. Abandon a heavy stack beside your rival’s deepest column, "
      "and see what the forecast says."
    </p>
    <details>
      <summary>"Keyboard"</summary>
      <p>"Aim with the arrow keys, and press Enter to push."</p>
      <shortcuts.Sheet commands={keys.commands}/>
    </details>
    <button class="primary" on.click={on.close()}>"Back to the pool"</button>
  </dialog.Dialog>
}
