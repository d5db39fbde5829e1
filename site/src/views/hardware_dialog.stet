// The form for what it costs to wake and to sleep.
import ../bench
import ../rules/chores { Millijoules }
import ../rules/clock { length_text }
import ../rules/day { Day, MilliwattHours }
import ../rules/hardware_draft { HardwareDraft, StateDraft }
import ../rules/refusals { message_for }
import ../rules/sleep { Depth, Microwatts, PageSleep }
import ../rules/whole_numbers { range_of }
import ./forms { FormDialog, WholeField, WholeInput }

pub view HardwareDialog(on.close) {
  var opened = HardwareDraft.of(bench.current.hardware)
  var draft = HardwareDraft.of(bench.current.hardware)
  var problem = ""

  fn save() {
    bench.change(day => {
      newest = HardwareDraft.of(day.hardware)
      (@draft, @opened) = (@draft.caught_up(@opened, newest), newest)
      Day { ..day, hardware: @draft.to_hardware() }
    })

    on.close()
  }

  <FormDialog
    title="Energy costs"
    problem={edit @problem}
    on.save={save() catch refusal { @problem = message_for(refusal) }}
    on.close={on.close()}
  >
    <div class="field-grid">
      <WholeField
        autofocus
        name="A wakeup"
        unit="mJ"
        value={edit @draft.wakeup}
        range={range_of<Millijoules>}
        problem={edit @problem}
      />
      <WholeField
        name="A radio start"
        unit="mJ"
        value={edit @draft.radio_start}
        range={range_of<Millijoules>}
        problem={edit @problem}
      />
      <WholeField
        name="Drawing a page"
        unit="mJ"
        value={edit @draft.page_turn}
        range={range_of<Millijoules>}
        problem={edit @problem}
      />
      <WholeField
        name="Battery"
        unit="mWh"
        value={edit @draft.battery}
        range={range_of<MilliwattHours>}
        problem={edit @problem}
      />
    </div>
    <div class="states">
      <small>"Sleep"</small>
      <small>"Power (µW)"</small>
      <small>"Enter and leave (mJ)"</small>
      <small>"Pays from"</small>
      for depth in Depth.all {
        // allow(old-index): There is one state for each depth, and they never move.
        <StateFields
          depth={depth}
          state={edit @draft.states[Int(depth)]}
          break_even={break_even_text(@draft, depth)}
          problem={edit @problem}
        />
      }
    </div>
    <label>
      "Sleep between pages"
      <select aria-describedby="between-pages" value={edit @draft.between_pages}>
        for choice in PageSleep.all { <option value={choice.name}>{choice.label}</option> }
      </select>
    </label>
    <small class="muted" id="between-pages">
      "Automatic takes the cheapest. With another, the device sleeps no deeper during a spell of reading, and lighter only if a gap is too short to repay it."
    </small>
  </FormDialog>
}

// There's no answer while the figures are half typed or out of order.
fn break_even_text(draft: HardwareDraft, depth: Depth) -> Text {
  states = draft.to_sleep_states() catch _ { return "–" }
  if depth == :idle { "any gap" } else { length_text(states.break_even(depth)) }
}

view StateFields(depth: Depth, edit state: StateDraft, break_even: Str, edit problem: Text) {
  (power, round_trip) = ("{depth.label} power", "{depth.label} round trip")

  <span class="depth depth-{depth.name}">{depth.label}</span>
  <WholeInput
    name={power}
    aria-label={power}
    value={edit @state.power}
    range={range_of<Microwatts>}
    problem={edit @problem}
  />
  <WholeInput
    name={round_trip}
    aria-label={round_trip}
    disabled={depth == :idle}
    value={edit @state.round_trip}
    range={range_of<Millijoules>}
    problem={edit @problem}
  />
  <span class="break-even">{break_even}</span>
}
