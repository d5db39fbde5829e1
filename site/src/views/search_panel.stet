// Where a search is started, and what it found is shown and applied.
import icons { Icon }
import ../bench
import ../gestures
import ../searcher
import ../rules/changes { has_limits }
import ../rules/day { Day }
import ../rules/energy { days_text, energy_text }
import ../rules/proposal { Proposal, TargetDays }
import ../rules/search { Progress, Ranking, too_little }
import ../rules/whole_numbers { range_of, wanted_in }
import ./change_table { ChangeTable }
import ./forms { WholeField }

const no_limits =
  "No limits are set, so there's nothing to search. Edit a chore to say how far it could change."

pub fn go_to_search() {
  Window.focus("search")
  Window.scroll_to("search")
}

// A long table goes away when it's used, which on a phone would leave the person far below it.
fn apply(better: Day) {
  searcher.apply(better)
  Window.scroll_into_view("search")
}

pub view SearchPanel() {
  <section class="sheet stack" id="search" tabindex="-1">
    <hgroup>
      <h2>"Find more battery life"</h2>
      <p class="muted">
        "Tries every slack and first-due time that the chores' limits allow. Ask for the best single changes, or for steps toward a target."
      </p>
    </hgroup>
    <div class="controls">
      <button class="primary" on.click={searcher.suggest()}>
        <Icon name={icons.search}/>"Suggest changes"
      </button>
      <TargetForm/>
    </div>
    <p role="status">{@message}</p>
    match searcher.stage {
      :idle => <p class="empty">
        "Suggestions or proposed steps will appear here, each with what it saves and the battery life that it gives. The day stays as it is until you apply them."
      </p>
      :searching(progress, _) => <Searching progress={progress}/>
      :suggested(ranking) => if not ranking.suggestions.is_empty() {
        <ChangeTable
          label="Suggestions"
          changes={ranking.suggestions}
          are_steps={false}
          on.apply={apply(value)}
        />
      }
      :proposed(proposal) => if not proposal.steps.is_empty() {
        <ChangeTable label="Proposed steps" changes={proposal.steps} are_steps={true}/>
        <div class="row">
          <button class="primary" on.click={apply(proposal.day)}>"Apply the proposal"</button>
          <button on.click={searcher.discard()}>"Discard"</button>
        </div>
      }
      :applied => <div>
        <button on.click={if gestures.button_takes(event) { bench.undo() }}>
          "Take it back"
        </button>
      </div>
      else => {}
    }
  </section>
}

live message: Text = match searcher.stage {
  :idle => if has_limits(bench.current) { "" } else { no_limits }
  :searching(_, none) => "Searching…"
  :searching(_, some(so_far)) =>
    "Searching for step {so_far.steps + 1}, from {days_text(so_far.totals)}…"
  :stopped => "The search was stopped."
  :no_worker => "The search couldn't be loaded. Check your connection, and try again."
  :suggested(ranking) => verdict_on(ranking)
  :proposed(proposal) => outcome_of(proposal)
  :applied => "Applied. The battery life is now {days_text(bench.totals)}."
  :outdated => "The day has changed, so that search no longer applies. Search again."
}

fn verdict_on(ranking: Ranking) -> Text {
  if not has_limits(ranking.day) { return no_limits }
  if ranking.suggestions.is_empty() {
    return "Nothing helps enough. No allowed change saves more than {energy_text(too_little(ranking.day))}, which is what entering and leaving Hibernate costs."
  }

  "{ranking.suggestions.size.with_noun("suggestion", "suggestions")}. Each row's figures are for that change alone."
}

fn outcome_of(proposal: Proposal) -> Text {
  target = "The target of {proposal.target.with_noun("day", "days")}"
  (life, steps) = (days_text(proposal.totals), proposal.steps.size.with_noun("step", "steps"))
  match proposal.outcome() else panic("only a finished proposal is shown") {
    :already_met => "{target} is already met, at {life}. There's nothing to apply."
    :reached => "{target} is reached in {steps}, at {life}."
    :missed => {
      if not has_limits(proposal.day) { return "{target} is missed. {no_limits}" }
      short = if life == "{proposal.target}.0 days" { "just under {life}" } else { life }
      when = if proposal.steps.is_empty() { "" } else { " after {steps}" }
      "{target} is missed{when}, at {short}. From there no single change helps enough, but it may still be possible with several at once, or with wider limits."
    }
  }
}

const target_name = "Target life"

view TargetForm() {
  var target: TargetDays? = none
  var problem = ""

  fn propose() {
    match @target {
      some(days) => searcher.propose(days)
      none => @problem = wanted_in(target_name, range_of<TargetDays>)
    }
  }

  <form on.submit={propose()} on.input={@problem = ""}>
    <WholeField
      name={target_name}
      unit="days"
      value={edit @target}
      range={range_of<TargetDays>}
      problem={edit @problem}
    />
    <button>"Propose steps"</button>
    if not @problem.is_empty() { <p class="danger" role="alert">{@problem}</p> }
  </form>
}

view Searching(progress: Progress) {
  <div class="searching">
    <progress
      aria-label="Changes tried"
      max={max(1, progress.total)}
      value={progress.tried}
    ></progress>
    <button on.click={searcher.stop()}>"Stop"</button>
    if progress.tried > 0 {
      <small class="muted">
        "Tried {progress.tried.with_commas()} of {progress.total.with_commas()}"
      </small>
    }
  </div>
}
