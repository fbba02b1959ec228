// Every obstacle with its cost, the dearest first.
import worker
import extra/data_table
import ../labor/costs { Cost, costs_of }
import ../state/document
import ../state/session
import ../words

pub view Obstacles() {
  var rows: List<Cost>? = none

  // It takes an estimate for each obstacle, which would hold up the map if it weren't in a worker.
  task work_out {
    restart on document.plan

    @rows = none
    plan = document.plan
    @rows = (await worker.run(() => costs_of(plan))) else costs_of(plan)
  }

  live columns = [
    data_table.column("name", "Obstacle"),
    data_table.column("by_hand", "By hand", numeric: true),
    data_table.column("total", "In all", numeric: true),
  ]
  live table =
    data_table.table(@rows, row => "{row.id}", @columns, default_sort: "-total", is_paged: false)

  <p class="note">
    "Each figure is what that one thing adds to the season, with all the others in place."
  </p>
  <data_table.Table
    table={@table}
    label="Obstacles"
    empty="Nothing is in the mowers' way yet."
    cards={false}
    class="compact"
    style.max-height="60dvh"
  >
    view cell(row, field) {
      match field {
        "name" => <button class="link" on.click={session.select([row.id])}>{row.name}</button>
        "by_hand" => "{words.time_change(row.by_hand)}"
        else => "{words.time_change(row.total)}"
      }
    }
  </data_table.Table>
}
