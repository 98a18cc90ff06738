// A button over each column of the picture, with a gauge of its lift and grip at the foot.
import ../aim
import ../pieces { Column, column_count }
import ../pool { Pool }
import ../session

pub view Columns() {
  for column in 0..column_count { <ColumnButton column={column}/> }
}

view ColumnButton(column: Column) {
  // A press only looks ahead, unless this column's forecast was showing when it began. A finger
  // can't hover, so that's always so of its first tap.
  var only_looks = false
  live pool = gauged_pool(column)

  fn press() {
    if aim.column == column and not @only_looks {
      aim.push_as_foretold()
    } else {
      aim.point_at(column)
    }

    @only_looks = false
  }

  <button
    class="plain column"
    id="column-{column + 1}"
    aria-label="Column {column + 1}"
    aria-description={contents(column)}
    on.focus={aim.point_at(column)}
    on.pointermove={if not event.touch { aim.point_at(column) }}
    on.pointerleave={if not event.touch { aim.point_at(none) }}
    on.pointerdown={@only_looks = aim.forecast?.move.column != column}
    on.click={press()}
  >
    <span class="name">"{column + 1}"</span>
    <Gauge lift={@pool.lift(column)} grip={@pool.grip(column)}/>
  </button>
}

// In a forecast, a gauge shows the load that would break its column, or else what it would be left
// with.
fn gauged_pool(column: Column) -> Pool {
  turn = aim.forecast else return session.shown_pool
  turn.escapes.first_where(escape => escape.column == column)?.before else turn.after.pool
}

// What the canvas shows in a column, for someone who can't see it.
fn contents(column: Column) -> Text {
  pool = session.shown_pool
  if pool.columns[column].is_empty() { return "Empty." }
  balls = pool.columns[column].map(ball => "{ball.owner.label} {ball.size.name}").join(", ")
  "From the top: {balls}. Lift {pool.lift(column)}, grip {pool.grip(column)}."
}

view Gauge(lift: Int, grip: Int) {
  <span
    class="gauge"
    class.idle={lift == 0}
    class.tight={0 < lift and grip - 1 <= lift}
    class.over={lift > grip}
  >
    <span class="bar"><span style.width="{100 * lift / max(max(lift, grip), 1)}%"></span></span>
    <span class="figures">"{lift} / {grip}"</span>
  </span>
}
