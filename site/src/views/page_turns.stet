// The day's reading, and a form that adds more of it.
import icons { Icon }
import widgets/toasts
import ../bench
import ../gestures
import ../player
import ../rules/clock { length_text, minute, parse_time, seconds_in_day, time_text }
import ../rules/edits
import ../rules/reading { Pace, Pages, Spell }
import ../rules/refusals { message_for }
import ../rules/whole_numbers { range_of }
import ./forms { WholeField }

// Adds the page turns, and goes to the first of them to show what they did.
fn add_spell(start: Int, pages: Pages, pace: Pace) {
  bench.change(day => edits.with_spell(day, start, pages, pace))
  player.seek(start)
}

// Another tab may have moved it in the list, or removed it already.
fn remove_spell(spell: Spell) {
  bench.change(day => {
    index = day.spells.find(spell) else return day
    edits.without_spell(day, index)
  })
}

// Adds one page turn at the nearest whole minute, or just goes there if it has one.
pub fn turn_page_near(time: Int) {
  start = (time + minute / 2) / minute * minute
  add_spell(start, 1, 60) catch refusal {
    if refusal == :already_turned {
      player.seek(start)
    } else {
      toasts.show(message_for(refusal), kind: :error)
    }
  }
}

pub view PageTurns() {
  <section class="sheet page-turns" id="reading">
    <h2>"Add page turns"</h2>
    <SpellForm/>
    <ul tabindex="-1">
      for index, spell in bench.current.spells key index {
        <SpellRow spell={spell}/>
      }
    </ul>
    <small class="muted">"You can also click the timeline's “Page turns” lane to add one."</small>
  </section>
}

view SpellForm() {
  // Until a time is typed, the field follows the timeline.
  var typed_start: Text? = none
  var pages: Pages? = 10
  var pace: Pace? = 60
  var problem = ""

  live start = @typed_start else time_text(min(player.now, seconds_in_day - 1) / minute * minute)

  fn add() {
    (some(first), some(count), some(seconds)) = (parse_time(@start), @pages, @pace) else {
      @problem = message_for(:blank_field)
      return
    }

    add_spell(first * minute, count, seconds) catch refusal {
      @problem = message_for(refusal)
      return
    }

    (@typed_start, @problem) = (none, "")
  }

  <form on.submit={add()} on.input={@problem = ""}>
    <label>"From" <input type="time" value={@start} on.input={@typed_start = value}/></label>
    <WholeField name="Pages" value={edit @pages} range={range_of<Pages>} problem={edit @problem}/>
    <WholeField
      name="Pace"
      unit="s"
      value={edit @pace}
      range={range_of<Pace>}
      problem={edit @problem}
    />
    <button aria-label="Add page turns">"Add"</button>
    if not @problem.is_empty() { <p class="danger" role="alert">{@problem}</p> }
  </form>
}

view SpellRow(spell: Spell) {
  start = time_text(spell.start)

  <li>
    <button class="link" aria-label="Go to {start}" on.click={player.seek(spell.start)}>
      {start}
    </button>
    <span>
      if spell.pages == 1 {
        "1 page"
      } else {
        "{spell.pages} pages, {length_text(spell.pace)} each"
      }
    </span>
    <button
      class="icon ghost small"
      aria-label="Remove the reading at {start}"
      on.click={if gestures.button_takes(event) { remove_spell(spell) }}
    >
      <Icon name={icons.x}/>
    </button>
  </li>
}
