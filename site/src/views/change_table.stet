// Changes that a search found, each with the figures that it gives.
import fields
import extra/data_table
import ../rules/changes { Setting }
import ../rules/clock { minute, minutes_text, time_text }
import ../rules/day { Day }
import ../rules/energy { days_text, energy_text }
import ../rules/search { Suggestion }

data Row {
  position: Int,
  chore: Text,
  change: Text,
  saved: Text,
  timers: Int,
  radio_starts: Int,
  energy: Text,
  life: Text,
}

Row is fields.Fields

fn value_text(setting: Setting, minutes: Int) -> Text {
  match setting {
    :first_due => time_text(minutes * minute)
    :slack => minutes_text(minutes)
  }
}

fn row_for(found: Suggestion, position: Int) -> Row {
  setting = found.change.setting
  Row {
    position,
    chore: found.day.chores[found.change.chore].name,
    change: "{setting.label} {value_text(setting, found.was)} → {value_text(setting, found.change.value)}",
    saved: energy_text(found.saved),
    timers: found.totals.timers,
    radio_starts: found.totals.radio_starts,
    energy: energy_text(found.totals.energy),
    life: days_text(found.totals),
  }
}

// The order is part of the answer, so the table can't be sorted. Each of a proposal's steps builds
// on the one before, so they can't be applied singly.
pub view ChangeTable(label: Str, changes: [Suggestion], are_steps: Bool, on.apply: Day) {
  live rows = List.filled_by(changes.size, i => row_for(changes[i], i))
  live columns: List<data_table.Column> = [
    data_table.column("chore", "Chore", sortable: false),
    data_table.column("change", "Change", sortable: false),
    data_table.column("saved", "Saves", sortable: false, numeric: true),
    data_table.column("timers", "Timers", sortable: false, numeric: true),
    data_table.column("radio_starts", "Radio starts", sortable: false, numeric: true),
    data_table.column("energy", "Energy a day", sortable: false, numeric: true),
    data_table.column("life", "Battery life", sortable: false, numeric: true),
  ]
  live shown = if are_steps {
    @columns
  } else {
    @columns + [data_table.actions_column("Apply", width: 88)]
  }

  live table = data_table.table(@rows, row => "{row.position}", @shown)

  <data_table.Table table={@table} label={label}>
    view cell(row, field) {
      match field {
        "chore" => <span class="chore">
          if are_steps { "{row.position + 1}. " } {row.chore}
        </span>
        "actions" => <button
          class="small"
          aria-label="Apply to {row.chore}: {row.change}"
          on.click={on.apply(changes[row.position].day)}
        >
          "Apply"
        </button>
        else => "{@table.cell_text(row, field)}"
      }
    }
  </data_table.Table>
  if @table.page_count > 1 { <data_table.Footer table={@table} label={label}/> }
}
