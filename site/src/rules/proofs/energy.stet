// Lemmas for the bill. The code adds up a gap or a run at a time, and its claims a depth or a chore
// at a time.
part of energy

proof fn round_trips_by_depth(gaps: [Gap], states: SleepStates) {
  claim gaps.sum(gap => states.at(gap.depth).round_trip * 1000) == round_trips_owed(gaps, states)

  if gaps.size > 0 { round_trips_by_depth(gaps[..gaps.size - 1], states) }
}

proof fn sleep_by_depth(gaps: [Gap], states: SleepStates) {
  claim gaps.sum(gap => states.at(gap.depth).power * seconds_today(gap)) == sleep_owed(gaps, states)

  if gaps.last() is some(last) {
    spec earlier = gaps[..gaps.size - 1]
    sleep_by_depth(earlier, states)
    prove every depth: Depth {
      time_at(depth, gaps)
        == time_at(depth, earlier) + if last.depth == depth { seconds_today(last) } else { 0 }
    }

    prove sleep_owed(gaps, states)
      == sleep_owed(earlier, states) + states.at(last.depth).power * seconds_today(last)
  }
}

proof fn work_by_chore(runs: [Run], listed: [Chore], count: Int) {
  require 0 <= count <= listed.size
  require every index, chore in listed {
    runs.count(run => run.occurrence.chore == index) == chore.times_due()
  }

  claim runs.sum(run => if run.occurrence.chore < count {
    listed[run.occurrence.chore].work * 1000
  } else {
    0
  }) == listed[..count].sum(chore => chore.times_due() * chore.work) * 1000

  if count > 0 {
    work_by_chore(runs, listed, count - 1)
    work_of_next(runs, listed, count - 1)
  }
}

proof fn work_of_next(runs: [Run], listed: [Chore], index: Int) {
  require 0 <= index < listed.size
  claim runs.sum(run => if run.occurrence.chore < index + 1 {
    listed[run.occurrence.chore].work * 1000
  } else {
    0
  })
    == runs.sum(run => if run.occurrence.chore < index {
      listed[run.occurrence.chore].work * 1000
    } else {
      0
    }) + runs.count(run => run.occurrence.chore == index) * listed[index].work * 1000

  if runs.size > 0 { work_of_next(runs[..runs.size - 1], listed, index) }
}

spec fn is_unbroken(gaps: [Gap]) -> Bool {
  gaps.size > 0 and gaps[0].from == 0 and every i in 1..gaps.size { gaps[i].from == gaps[i - 1].to }
}

proof fn gaps_fill_the_time(gaps: [Gap]) {
  require is_unbroken(gaps)
  claim time_at(:idle, gaps)
      + time_at(:doze, gaps)
      + time_at(:suspend, gaps)
      + time_at(:hibernate, gaps)
    == min(gaps[gaps.size - 1].to, 86_400)

  if gaps.size > 1 { gaps_fill_the_time(gaps[..gaps.size - 1]) }
}

proof fn gaps_beat_idling(gaps: [Gap], states: SleepStates) {
  require is_unbroken(gaps)
  require every gap in gaps {
    states.cost(gap.depth, gap.to - gap.from) <= states.cost(:idle, gap.to - gap.from)
  }

  claim gaps.sum(gap => states.at(gap.depth).round_trip * 1000)
      + gaps.sum(gap => states.at(gap.depth).power * seconds_today(gap))
    <= states.idle.power * gaps[gaps.size - 1].to

  spec last = gaps[gaps.size - 1]
  prove states.at(last.depth).power * seconds_today(last)
    <= states.at(last.depth).power * (last.to - last.from)
  if gaps.size > 1 { gaps_beat_idling(gaps[..gaps.size - 1], states) }
}
