// Where a search is started, and what it found is shown and applied.
import icons { Icon }
import ../advisor
import ../bench
import ../rules/changes { has_limits }
import ../rules/energy { days_text, energy_text }
import ../rules/search { Progress, Ranking, too_little }
import ./change_table { ChangeTable }

const no_limits =
  "No limits are set, so there's nothing to search. Edit a chore to say how far it could change."

pub view Savings() {
  <section class="sheet stack" id="savings" tabindex="-1">
    <hgroup>
      <h2>"Find more battery life"</h2>
      <p class="muted">"Tries every slack and first-due time that the chores' limits allow."</p>
    </hgroup>
    <div class="controls">
      <button class="primary" on.click={advisor.suggest()}>
        <Icon name={icons.search}/>"Suggest changes"
      </button>
    </div>
    <p role="status">{@message}</p>
    match advisor.stage {
      :searching(progress) => <Searching progress={progress}/>
      :suggested(ranking) => if not ranking.suggestions.is_empty() {
        <ChangeTable label="Suggestions" changes={ranking.suggestions}/>
      }
      else => {}
    }
  </section>
}

live message: Text = match advisor.stage {
  :idle => if has_limits(bench.current) { "" } else { no_limits }
  :searching(_) => "Searching…"
  :stopped => "The search was stopped."
  :no_worker => "The search couldn't be loaded. Check your connection, and try again."
  :suggested(ranking) => verdict_on(ranking)
  :applied =>
    "Applied. The battery life is now {days_text(bench.totals)}, and Undo takes that back."
  :outdated => "The day has changed, so that search no longer applies. Search again."
}

fn verdict_on(ranking: Ranking) -> Text {
  if not has_limits(ranking.day) { return no_limits }
  if ranking.suggestions.is_empty() {
    return "Nothing helps enough. No allowed change saves more than {energy_text(too_little(ranking.day))}, which is what entering and leaving Hibernate costs."
  }

  "{ranking.suggestions.size.with_noun("suggestion", "suggestions")}. Each row's figures are for that change alone."
}

view Searching(progress: Progress) {
  <div class="searching">
    <progress
      aria-label="Changes tried"
      max={max(1, progress.total)}
      value={progress.tried}
    ></progress>
    <button on.click={advisor.stop()}>"Stop"</button>
    if progress.tried > 0 {
      <small class="muted">
        "Tried {progress.tried.with_commas()} of {progress.total.with_commas()}"
      </small>
    }
  </div>
}
