// The three decisions behind the present step, each on a card.
import icons { Icon }
import ../bench { name_of }
import ../player
import ../rules/clock { length_text, time_text }
import ../rules/plan { Run }
import ../rules/steps { Standing }
import ./loosener { start_loosening }
import ./sleep_choice { SleepChoice }

const deadlines_shown = 4

fn runs_that_are(wanted: [Standing]) -> List<Run> {
  steps.runs_that_are(bench.plan, player.step, wanted)
}

pub view Reasons() {
  <div class="reasons">
    <Card number={1} title="Find the deadline" id="deadline"><Deadline/></Card>
    <Card number={2} title="Gather the chores" id="gather"><Gather/></Card>
    <Card number={3} title="Choose a sleep" id="sleep"><SleepChoice/></Card>
  </div>
}

view Card(number: Int, title: Str, children: view(), ...section) {
  <section class="sheet reason" aria-label={title} ...>
    <h2><span class="ordinal">{number}</span>{title}</h2>
    children()
  </section>
}

view Deadline() {
  live pending = runs_that_are([:forcing, :joining, :waiting, :ahead])
  live forcing = runs_that_are([:forcing]).first()

  <p>
    if @forcing is some(run) {
      slack = run.occurrence.deadline - run.occurrence.due
      lateness = if slack == 0 { "can't be late" } else { "may be {length_text(slack)} late" }
      <b class="urgent">{name_of(run)}</b>
      " was due at {time_text(run.occurrence.due)} and {lateness}. No other wakeup falls in its window, so it forces this one."
    } else if player.step > 0 {
      <b class="reader">"The reader turns a page."</b>
      " The device is awake anyway, so this wakeup needs no timer."
    } else if @pending.is_empty() {
      "There are no chores, so no timer is ever set."
    } else {
      "Nothing has run yet. The device can sleep until the most urgent deadline, unless a page is turned first."
    }
  </p>
  <ul>
    for i, run in @pending[..min(@pending.size, deadlines_shown)] key i {
      <Line
        run={run}
        note="by {time_text(run.occurrence.deadline)}"
        class.urgent={@forcing == run}
      />
    }
  </ul>
  if @forcing is some(run) {
    <button class="link" on.click={start_loosening(name_of(run))}>"Loosen {name_of(run)}…"</button>
  }
}

view Gather() {
  live served = runs_that_are([:forcing, :joining])
  live waiting = runs_that_are([:waiting])

  <p>
    {gathering_text(runs_that_are([:joining]).size)}
    if steps.radio_starter(bench.plan, player.step) is some(run) {
      " The "
      <b class="radio">"radio starts"</b>
      ", since this is the last chance for {name_of(run)}."
    } else if not @waiting.is_empty() {
      " The radio stays off, since its chores can share a later wakeup."
    }
  </p>
  <ul>
    for run in @served key run.occurrence.chore {
      late = run.time - run.occurrence.due
      <Line run={run} note={if late == 0 { "on time" } else { "{length_text(late)} late" }}/>
    }
    for run in @waiting key run.occurrence.chore {
      <Line run={run} note="waits for {time_text(run.time)}" class="waiting"/>
    }
  </ul>
}

fn gathering_text(joining: Int) -> Text {
  wakeup = steps.wakeup_at(bench.plan, player.step) else return "The device hasn't woken yet."
  match (joining, wakeup.is_timer()) {
    (0, true) => "No other chore joins it."
    (0, false) => "No chore joins it."
    (1, _) => "1 chore joins it."
    else => "{joining} chores join it."
  }
}

view Line(run: Run, note: Str, ...li) {
  <li ...>
    <span class="who">{name_of(run)}</span>
    if run.occurrence.needs_radio { <Icon name={icons.wifi}/> }
    <span class="note">" {note}"</span>
  </li>
}
