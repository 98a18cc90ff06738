// A button over each column of the picture, with a gauge of its lift and grip at the foot.
import ../aim
import ../pieces { Column, column_count }
import ../session

pub view Columns() {
  for column in 0..column_count { <ColumnButton column={column}/> }
}

view ColumnButton(column: Column) {
  <button
    class="plain column"
    id="column-{column + 1}"
    aria-label="Column {column + 1}"
    on.click={aim.push_into(column)}
  >
    <span class="name">"{column + 1}"</span>
    <Gauge lift={session.shown_pool.lift(column)} grip={session.shown_pool.grip(column)}/>
  </button>
}

view Gauge(lift: Int, grip: Int) {
  <span
    class="gauge"
    class.idle={lift == 0}
    class.tight={0 < lift and grip - 1 <= lift}
    class.over={lift > grip}
  >
    <span class="bar"><span style.width="{100 * lift / max(max(lift, grip), 1)}%"></span></span>
    <span class="figures">"{lift} / {grip}"</span>
  </span>
}
