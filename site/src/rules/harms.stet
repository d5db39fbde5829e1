// What would hurt someone who trusted a plan, worded without looking at how it's made. Nothing here
// runs. These are only proofs.
import ./chores { Chore, Occurrence, is_called_for }
import ./fewest { is_any_within }
import ./plan { Plan }
import ./reading { page_turns }
import ./setup { Setup }
import ./sleep { Depth, GapLength, SleepStates }
import ./wakeups { is_rising }

// No other set of timers could serve the day's chores with fewer wakeups.
pub proof fn no_timer_is_wasted(listed: [Chore], turns: [Int], states: SleepStates, rival: [Int]) {
  require is_rising(turns) and turns.all(turn => 0 <= turn < 86_400)
  require every one: Occurrence {
    if is_called_for(listed, one) {
      is_any_within(rival, one.due, one.deadline) or is_any_within(turns, one.due, one.deadline)
    }
  }

  claim if Plan(listed, turns, states) returns ours { ours.timer_count() <= rival.size }

  fewest.enough_for_each_occurrence(rival, listed, turns)
}

// No other choice among the same wakeups could serve the radio's chores with fewer starts.
pub proof fn no_radio_start_is_wasted(setup: Setup, plan: Plan, rival: [Int]) {
  require setup.has_plan(plan)
  require every time in rival { plan.wakeups.any(wakeup => wakeup.time == time) }
  require every one: Occurrence {
    if is_called_for(setup.chores, one) and one.needs_radio {
      is_any_within(rival, one.due, one.deadline)
    }
  }

  claim plan.radio_starts.size <= rival.size

  prove every start in plan.radio_starts {
    is_any_within(rival, plan.runs[start.forced_by].occurrence.due, start.time)
  }

  fewest.are_outnumbered(
    plan.radio_starts,
    start => start.time,
    _ => true,
    rival,
    plan.radio_starts.size,
  )
}

// More reading never adds a timer wakeup.
pub proof fn page_turns_never_add_timers(setup: Setup, plan: Plan, more: Setup, replanned: Plan) {
  require setup.has_plan(plan) and more.has_plan(replanned)
  require identical(more.chores, setup.chores)
  require every sitting in setup.sittings { more.sittings.has(sitting) }
  claim replanned.timer_count() <= plan.timer_count()

  (few, many) = (page_turns(setup.sittings), page_turns(more.sittings))

  // Each of the old page turns is still there.
  prove every turn in few { reading.is_turned(more.sittings, turn) }
  fewest.easier_days_need_no_more(setup.chores, few, more.chores, many)
}

// The claims about sleep share these helpers with the code, so here they're tied to what's entered.
pub proof fn depths_are_as_entered(states: SleepStates, gap: GapLength) {
  claim states.cost(:idle, gap) == states.idle.power * gap
  claim states.cost(:doze, gap) == states.doze.power * gap + states.doze.round_trip * 1000
  claim states.cost(:suspend, gap) == states.suspend.power * gap + states.suspend.round_trip * 1000
  claim states.cost(:hibernate, gap)
    == states.hibernate.power * gap + states.hibernate.round_trip * 1000
  claim every one: Depth {
    every other: Depth {
      one.is_deeper_than(other) == (states.at(one).power < states.at(other).power)
    }
  }
}

// Going to sleep never takes more from the battery than staying idle would have.
pub proof fn sleep_never_loses_energy(states: SleepStates, gap: GapLength) {
  claim states.cost(states.depth_for(gap), gap) <= states.idle.power * gap
}

// A longer gap never gets a lighter sleep.
pub proof fn longer_sleep_is_no_lighter(states: SleepStates, short: GapLength, long: GapLength) {
  require short <= long
  claim not states.depth_for(short).is_deeper_than(states.depth_for(long))
}
