// The list of chores, with those that force the most wakeups first.
import fields
import icons { Icon }
import extra/data_table
import ../bench
import ../rules/clock { minutes_text }
import ./chore_dialog { add_chore, edit_chore }
import ./loosener { start_loosening }

data Row {
  name: Text,
  needs_radio: Bool,
  period: Int,
  slack: Int,
  runs: Int,
  forced: Int,
  avoidable: Int,
  radio_starts: Int,
}

Row is fields.Fields

live rows = List.filled_by(bench.current.chores.size, index => {
  (chore, blame) = (bench.current.chores[index], bench.blames[index])
  Row {
    name: chore.name,
    needs_radio: chore.needs_radio,
    period: chore.period,
    slack: chore.slack,
    runs: blame.runs,
    forced: blame.forced,
    avoidable: blame.avoidable,
    radio_starts: blame.radio_starts,
  }
})

pub view ChoreTable() {
  live columns = [
    data_table.column("name", "Chore"),
    data_table.column("period", "Every", numeric: true),
    data_table.column("slack", "May be late", numeric: true),
    data_table.column("runs", "Runs", numeric: true),
    data_table.column("forced", "Wakeups forced", numeric: true),
    data_table.column("avoidable", "Saved if dropped", numeric: true),
    data_table.column("radio_starts", "Radio starts", numeric: true),
    data_table.actions_column("Edit"),
  ]
  live table = data_table.table(@rows, row => row.name, @columns, default_sort: "-forced")

  <section class="sheet stack" id="chores">
    <div class="spread">
      <h2>"Which chores cost the most wakeups"</h2>
      <button on.click={add_chore()}><Icon name={icons.plus}/>"Add a chore"</button>
    </div>
    <data_table.Table table={@table} label="Chores" empty="There are no chores yet.">
      view cell(row, field) {
        match field {
          "name" => <button
            class="link chore"
            aria-label="Loosen {row.name}"
            on.click={start_loosening(row.name)}
          >
            {row.name} if row.needs_radio { <Icon name={icons.wifi} aria-label="Needs the radio"/> }
          </button>
          "period" => "{minutes_text(row.period)}"
          "slack" => "{minutes_text(row.slack)}"
          "forced" => <ForcedBar count={row.forced}/>
          "actions" => <button
            class="icon ghost small"
            aria-label="Edit {row.name}"
            on.click={edit_chore(row.name)}
          >
            <Icon name={icons.pencil}/>
          </button>
          else => "{@table.cell_text(row, field)}"
        }
      }
    </data_table.Table>
    <small class="muted">
      "Dropping a chore can save fewer wakeups than it forces, because the chores that joined it then need their own. When deadlines tie, the tightest window takes the blame."
    </small>
  </section>
}

view ForcedBar(count: Int) {
  live most = max(1, @rows.map(row => row.forced).max() else 0)

  <span class="forced">
    <span class="track"><span style.width="{count * 100 / @most}%"></span></span>
    <b>{count}</b>
  </span>
}
