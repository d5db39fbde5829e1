// The form for what it costs to wake and to sleep.
import widgets/dialog
import ../bench
import ../rules/clock { length_text }
import ../rules/hardware_draft { HardwareDraft, StateDraft }
import ../rules/refusals { message_for }
import ../rules/setup { Setup }
import ../rules/sleep { Depth, PageSleep }
import ../rules/whole_numbers { wanted_in }

pub view HardwareDialog(on.close) {
  var opened = HardwareDraft.of(bench.current.hardware)
  var draft = HardwareDraft.of(bench.current.hardware)
  var problem = ""

  fn save() {
    bench.change(day => {
      newest = HardwareDraft.of(day.hardware)
      (@draft, @opened) = (@draft.caught_up(@opened, newest), newest)
      Setup { ..day, hardware: @draft.to_hardware() }
    })

    on.close()
  }

  // A plain Dialog would close at a stray click outside it, and lose what was typed.
  <dialog.AlertDialog aria-label="Energy costs" on.close={on.close()}>
    <form
      on.submit={save() catch refusal { @problem = message_for(refusal) }}
      on.input={@problem = ""}
    >
      <h2>"Energy costs"</h2>
      <div class="field-grid">
        <label>
          "A wakeup (mJ)"
          <input
            autofocus
            inputmode="numeric"
            value={edit @draft.wakeup}
            on.invalid.prevent={@problem = wanted_in("A wakeup", :millijoules)}
          />
        </label>
        <label>
          "A radio start (mJ)"
          <input
            inputmode="numeric"
            value={edit @draft.radio_start}
            on.invalid.prevent={@problem = wanted_in("A radio start", :millijoules)}
          />
        </label>
        <label>
          "Drawing a page (mJ)"
          <input
            inputmode="numeric"
            value={edit @draft.page_turn}
            on.invalid.prevent={@problem = wanted_in("Drawing a page", :millijoules)}
          />
        </label>
        <label>
          "Battery (mWh)"
          <input
            inputmode="numeric"
            value={edit @draft.battery}
            on.invalid.prevent={@problem = wanted_in("Battery", :milliwatt_hours)}
          />
        </label>
      </div>
      <div class="states">
        <small>"Sleep"</small>
        <small>"Power (µW)"</small>
        <small>"Enter and leave (mJ)"</small>
        <small>"Pays from"</small>
        for depth in Depth.all {
          // allow(old-index): There is one state for each depth, and they never move.
          <StateFields
            depth={depth}
            state={edit @draft.states[Int(depth)]}
            break_even={break_even_text(@draft, depth)}
            on.problem={@problem = value}
          />
        }
      </div>
      <label>
        "Sleep between pages"
        <select aria-describedby="between-pages" value={edit @draft.between_pages}>
          for choice in PageSleep.all { <option value={choice.name}>{choice.label}</option> }
        </select>
      </label>
      <small class="muted" id="between-pages">
        "Automatic takes the cheapest. With another, the device sleeps no deeper during a spell of reading, and lighter only if a gap is too short to repay it."
      </small>
      if not @problem.is_empty() { <p class="alert danger" role="alert">{@problem}</p> }
      <footer>
        <button type="button" on.click={on.close()}>"Cancel"</button>
        <button class="primary">"Save"</button>
      </footer>
    </form>
  </dialog.AlertDialog>
}

// There's no answer while the figures are half typed or out of order.
fn break_even_text(draft: HardwareDraft, depth: Depth) -> Text {
  states = draft.to_sleep_states() catch _ { return "–" }
  if depth == :idle { "any gap" } else { length_text(states.break_even(depth)) }
}

view StateFields(depth: Depth, edit state: StateDraft, break_even: Str, on.problem: Text) {
  <span class="depth depth-{depth.name}">{depth.label}</span>
  <input
    inputmode="numeric"
    aria-label="{depth.label} power"
    value={edit @state.power}
    on.invalid.prevent={on.problem(wanted_in("{depth.label} power", :microwatts))}
  />
  <input
    inputmode="numeric"
    aria-label="{depth.label} round trip"
    disabled={depth == :idle}
    value={edit @state.round_trip}
    on.invalid.prevent={on.problem(wanted_in("{depth.label} round trip", :millijoules))}
  />
  <span class="break-even">{break_even}</span>
}
