// What it means for a day to need some number of timers, without saying how a plan is made. The
// table of chores and the slack chart are claimed in these terms. Nothing here runs.
import ./chores { Chore, Occurrence, is_called_for }
import ./wakeups { Wakeup, is_in_order, is_needed }

part proofs/fewest

// Whether each of the chore's windows has one of the timers or a page turn in it.
pub spec fn is_covered(chore: Chore, timers: [Int], turns: [Int]) -> Bool {
  every due in chore.first_due..1440 {
    if (due - chore.first_due) % chore.period == 0 {
      is_any_within(timers, due * 60, (due + chore.slack) * 60)
        or is_any_within(turns, due * 60, (due + chore.slack) * 60)
    }
  }
}

pub spec fn is_any_within(times: [Int], from: Int, to: Int) -> Bool {
  any time in times { from <= time <= to }
}

pub spec fn is_enough(timers: [Int], listed: [Chore], turns: [Int]) -> Bool {
  every chore in listed { is_covered(chore, timers, turns) }
}

pub spec fn can_do_with(count: Int, listed: [Chore], turns: [Int]) -> Bool {
  any timers: List<Int> { timers.size == count and is_enough(timers, listed, turns) }
}

pub spec fn needs_at_least(count: Int, listed: [Chore], turns: [Int]) -> Bool {
  every timers: List<Int> {
    if is_enough(timers, listed, turns) { count <= timers.size }
  }
}

// This many timers can serve the chores, and no fewer can.
pub spec fn is_fewest(count: Int, listed: [Chore], turns: [Int]) -> Bool {
  can_do_with(count, listed, turns) and needs_at_least(count, listed, turns)
}

// Whether these wakeups keep rules 1 and 2. `found` has the occurrences that their timers blame.
pub spec fn keep_the_rules(
  ours: [Wakeup],
  found: [Occurrence],
  listed: [Chore],
  turns: [Int],
) -> Bool {
  is_in_order(ours)
    and (every one: Occurrence { found.has(one) == is_called_for(listed, one) })
    and (every one in found {
      any wakeup in ours { one.due <= wakeup.time <= one.deadline }
    })
    and every wakeup in ours { is_needed(wakeup, ours, found, turns) }
}

// Wakeups that keep those two rules have the fewest timers that there can be.
pub proof fn rules_give_the_fewest(
  ours: [Wakeup],
  found: [Occurrence],
  listed: [Chore],
  turns: [Int],
) {
  require keep_the_rules(ours, found, listed, turns)
  claim is_fewest(ours.count(wakeup => wakeup.is_timer()), listed, turns)

  our_timers_are_enough(ours, found, listed, turns)
  prove every rival: List<Int> {
    if is_enough(rival, listed, turns) { ours.count(wakeup => wakeup.is_timer()) <= rival.size }
  } by {
    rival_needs_as_many(ours, found, listed, turns, rival, wakeup => wakeup.is_timer())
  }
}

// Whether each window of `one` holds a whole window of `other`.
pub spec fn is_no_stricter(one: Chore, other: Chore) -> Bool {
  one.first_due == other.first_due and one.period == other.period and one.slack >= other.slack
}

// Timers that are enough for a day are still enough with wider windows, fewer chores or more pages.
pub proof fn easier_days_need_no_more(
  listed: [Chore],
  turns: [Int],
  easier: [Chore],
  more_turns: [Int],
) {
  require every chore in easier { listed.any(other => is_no_stricter(chore, other)) }
  require every turn in turns { more_turns.has(turn) }
  claim every timers: List<Int> {
    if is_enough(timers, listed, turns) { is_enough(timers, easier, more_turns) }
  }
}
