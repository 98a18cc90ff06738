// Hold It Under, a poolside duel with too few hands.
import ./stage { Stage }

view Page() {
  <main>
    <header class="top"><h1>"Hold It Under"</h1></header>
    <div class="poolside"><Stage></Stage></div>
  </main>
}
