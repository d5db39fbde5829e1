// What the search may do to each chore, with a way into the form that sets it.
import ../bench
import ../rules/chores { Chore }
import ../rules/clock { minute, minutes_text, time_text }
import ./chore_dialog { edit_chore }

fn limits_text(chore: Chore) -> Text {
  var parts = List<Text>()
  if chore.most_slack is some(most) { parts.push("Slack up to {minutes_text(most)}") }
  if chore.due_range is some(range) {
    parts.push(
      "First due {time_text(range.earliest * minute)} to {time_text(range.latest * minute)}"
    )
  }

  if parts.is_empty() { "Left alone" } else { parts.join(" · ") }
}

pub view Limits() {
  <section class="sheet" id="limits">
    <h2>"Limits for the search"</h2>
    if bench.current.chores.is_empty() { <p class="muted">"There are no chores yet."</p> }
    <ul tabindex="-1">
      for chore in bench.current.chores key chore.name {
        <li>
          <button
            class="link"
            aria-label="Set the limits of {chore.name}"
            on.click={edit_chore(chore.name)}
          >
            {chore.name}
          </button>
          <small class="muted">{limits_text(chore)}</small>
        </li>
      }
    </ul>
  </section>
}
