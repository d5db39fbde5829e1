// A whole day's plan. `Plan.new` keeps rules 1 to 3 for any page turns, and gives every gap its
// cheapest sleep. `Plan.limit_sleep` then lightens the gaps between pages, if the day asks for
// that. So the claims about the plan that the page shows are those on `Day.plan`, which calls both.
import ./chores { Chore, Occurrence, is_as_urgent, is_called_for }
import ./clock { seconds_in_day }
import ./fewest { is_fewest }
import ./radio { RadioStart }
import ./reading { Spell, Spans, is_between_pages }
import ./sleep { Depth, SleepStates, repays }
import ./wakeups { Wakeup, is_in_order, is_needed, is_rising }

// An occurrence, and the time at which it's served.
pub data Run { occurrence: Occurrence, time: Int }

pub data Gap { from: Int, to: Int, depth: Depth } where 0 <= from <= to <= 2 * seconds_in_day

pub fn Gap.length(self) -> Int { @to - @from }

// `runs` has the most urgent first, and each `forced_by` is a position in it. There's a gap before
// each wakeup, and one more after the last.
pub type Plan {
  pub readonly runs: List<Run>,
  pub readonly wakeups: List<Wakeup>,
  pub readonly radio_starts: List<RadioStart>,
  pub readonly gaps: List<Gap>,
}
  // The device sleeps from each wakeup to the next, and from the last until midnight.
  claim is_in_order(@wakeups) and lie_between(@gaps, @wakeups)
  // No radio start is listed twice.
  claim is_rising(@radio_starts.map(start => start.time))
  // Whatever is blamed is one of the runs.
  claim every wakeup in @wakeups {
    if wakeup.forced_by is some(cause) { cause < @runs.size }
  }
  claim every start in @radio_starts { start.forced_by < @runs.size }

pub fn Plan.new(listed: [Chore], turns: [Int], states: SleepStates) -> Plan {
  proved require is_rising(turns) and turns.all(turn => 0 <= turn < seconds_in_day)
  claim never panics
  claim terminates

  // Every occurrence is served exactly once, and nothing else is.
  claim every one: Occurrence {
    result.runs.count(run => run.occurrence == one)
      == if is_called_for(listed, one) { 1 } else { 0 }
  }

  claim every index, chore in listed {
    result.runs.count(run => run.occurrence.chore == index) == chore.times_due()
  }

  claim every run in result.runs { is_served(run, result) }
  claim every run in result.runs { is_prompt(run, result) }

  // The device wakes for each page turn, and otherwise only when a deadline requires it.
  claim every turn in turns { result.wakeups.has(Wakeup { time: turn, forced_by: none }) }
  claim result.wakeups.count(wakeup => wakeup.forced_by is none) == turns.size
  claim every wakeup in result.wakeups {
    is_needed(wakeup, result.wakeups, result.runs.map(run => run.occurrence), turns)
  }

  // No plan could have fewer timers.
  claim is_fewest(result.timer_count(), listed, turns)

  // The radio starts only at a chore's last chance.
  claim every start in result.radio_starts { is_unavoidable(start, result) }

  // The most urgent occurrence takes the blame.
  claim is_fairly_blamed(result)

  // It sleeps more deeply only if the gap repays it.
  claim every gap in result.gaps { is_repaid(gap, states) }

  // Staying idle would keep that rule too, so the depth also has to be the cheapest.
  claim every gap in result.gaps { gap.depth == states.depth_for(gap.length()) }

  occurrences = chores.occurrences(listed)
  chosen = wakeups.choose_wakeups(occurrences, turns)
  proof fewest.rules_give_the_fewest(chosen, occurrences, listed, turns)
  radio_starts = radio.choose_radio_starts(occurrences, chosen)
  runs = occurrences.map(occurrence => Run {
    occurrence,
    time: serving_time(occurrence, chosen, radio_starts),
  })

  Plan { runs, wakeups: chosen, radio_starts, gaps: gaps_around(chosen, states) }
}

// A chore takes the first wakeup in its window that has all it needs.
fn serving_time(occurrence: Occurrence, chosen: [Wakeup], radio_starts: [RadioStart]) -> Int {
  if occurrence.needs_radio {
    radio_starts[radio_starts.partition_point(start => start.time < occurrence.due)].time
  } else {
    chosen[chosen.partition_point(wakeup => wakeup.time < occurrence.due)].time
  }
}

// A run is within its window, at a wakeup, and has the radio on if it needs that.
pub spec fn is_served(run: Run, plan: Plan) -> Bool {
  run.occurrence.due <= run.time <= run.occurrence.deadline
    and plan.wakeups.any(wakeup => wakeup.time == run.time)
    and (not run.occurrence.needs_radio or plan.radio_starts.any(start => start.time == run.time))
}

// A run lets no wakeup in its window pass, unless it needs the radio and that's off.
pub spec fn is_prompt(run: Run, plan: Plan) -> Bool {
  if run.occurrence.needs_radio {
    not plan.radio_starts.any(start => run.occurrence.due <= start.time < run.time)
  } else {
    not plan.wakeups.any(wakeup => run.occurrence.due <= wakeup.time < run.time)
  }
}

// The run that's blamed for a radio start needs the radio and is served then, and its window has no
// later wakeup and no earlier start.
pub spec fn is_unavoidable(start: RadioStart, plan: Plan) -> Bool {
  run = plan.runs.get(start.forced_by) else return false
  run.occurrence.needs_radio
    and run.time == start.time
    and not plan.wakeups.any(wakeup => start.time < wakeup.time <= run.occurrence.deadline)
    and not plan.radio_starts.any(other => run.occurrence.due <= other.time < start.time)
}

// A timer is blamed on the most urgent occurrence whose window it's in, and a radio start on the
// most urgent one that uses it.
pub spec fn is_fairly_blamed(plan: Plan) -> Bool {
  timers_are_fair = every wakeup in plan.wakeups {
    if wakeup.forced_by is some(cause) {
      every run in plan.runs {
        if run.occurrence.due <= wakeup.time <= run.occurrence.deadline {
          is_as_urgent(plan.runs[cause].occurrence, run.occurrence)
        }
      }
    }
  }

  timers_are_fair and every start in plan.radio_starts {
    every run in plan.runs {
      if run.occurrence.needs_radio and run.time == start.time {
        is_as_urgent(plan.runs[start.forced_by].occurrence, run.occurrence)
      }
    }
  }
}

spec fn lie_between(gaps: [Gap], chosen: [Wakeup]) -> Bool {
  gaps.size == chosen.size + 1
    and gaps[0].from == 0
    and gaps[chosen.size].to == max(gaps[chosen.size].from, 86_400)
    and every i, wakeup in chosen {
      gaps[i].to == wakeup.time and gaps[i + 1].from == wakeup.time
    }
}

pub spec fn is_repaid(gap: Gap, states: SleepStates) -> Bool {
  every lighter: Depth {
    if gap.depth.is_deeper_than(lighter) {
      repays(states.at(gap.depth), states.at(lighter), gap.to - gap.from)
    }
  }
}

fn gaps_around(chosen: [Wakeup], states: SleepStates) -> List<Gap> {
  claim lie_between(result, chosen)
  claim every gap in result {
    is_repaid(gap, states) and gap.depth == states.depth_for(gap.length())
  }

  List.filled_by(chosen.size + 1, i => {
    from = if i == 0 { 0 } else { chosen[i - 1].time }
    to = if i == chosen.size { max(from, seconds_in_day) } else { chosen[i].time }
    Gap { from, to, depth: states.depth_for(to - from) }
  })
}

// Lightens each sleep between pages that's deeper than `deepest`.
pub fn Plan.limit_sleep(edit self, spells: [Spell], states: SleepStates, deepest: Depth) {
  claim identical(@runs, old @runs)
    and identical(@wakeups, old @wakeups)
    and identical(@radio_starts, old @radio_starts)
  claim every i, gap in old @gaps {
    @gaps[i]
      == if gap.depth.is_deeper_than(deepest) and is_between_pages(spells, gap.from, gap.to) {
        Gap { ..gap, depth: states.depth_for(gap.length(), deepest: deepest) }
      } else {
        gap
      }
  }

  spans = Spans(spells)
  for edit gap in @gaps {
    if gap.depth.is_deeper_than(deepest) and spans.cover(gap.from, gap.to) {
      gap.depth = states.depth_for(gap.length(), deepest: deepest)
    }
  }
}

pub fn Plan.timer_count(self) -> Int {
  claim result == @wakeups.size - @wakeups.count(wakeup => wakeup.forced_by is none)

  @wakeups.count(wakeup => wakeup.is_timer())
}

// The plan ends at midnight, or later if one of the day's chores may wait until then.
pub fn Plan.end(self) -> Int {
  claim result == max(86_400, @wakeups.last()?.time else 0)

  @gaps[@wakeups.size].to
}
