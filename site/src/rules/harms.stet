// What would hurt someone who trusted a plan, worded without looking at how it's made. Nothing here
// runs. These are only proofs.
import ./chores { Chore, Occurrence, is_called_for }
import ./day { Day, Hardware }
import ./fewest { is_any_within }
import ./plan { Plan }
import ./reading { Spell, page_turns }
import ./sleep { Depth, GapLength, SleepStates, repays }
import ./wakeups { is_rising }

// No other set of timers could serve the day's chores with fewer wakeups.
pub proof fn no_timer_is_wasted(listed: [Chore], turns: [Int], states: SleepStates, rival: [Int]) {
  require is_rising(turns) and turns.all(turn => 0 <= turn < 86_400)
  require every one: Occurrence {
    if is_called_for(listed, one) {
      is_any_within(rival, one.due, one.deadline) or is_any_within(turns, one.due, one.deadline)
    }
  }

  claim if Plan(listed, turns, states) returns ours { ours.timer_count() <= rival.size }

  fewest.enough_for_each_occurrence(rival, listed, turns)
}

// No other choice among the same wakeups could serve the radio's chores with fewer starts.
pub proof fn no_radio_start_is_wasted(day: Day, plan: Plan, rival: [Int]) {
  require day.has_plan(plan)
  require every time in rival { plan.wakeups.any(wakeup => wakeup.time == time) }
  require every one: Occurrence {
    if is_called_for(day.chores, one) and one.needs_radio {
      is_any_within(rival, one.due, one.deadline)
    }
  }

  claim plan.radio_starts.size <= rival.size

  prove every start in plan.radio_starts {
    is_any_within(rival, plan.runs[start.forced_by].occurrence.due, start.time)
  }

  fewest.are_outnumbered(
    plan.radio_starts,
    start => start.time,
    _ => true,
    rival,
    plan.radio_starts.size,
  )
}

// More reading never adds a timer wakeup.
pub proof fn page_turns_never_add_timers(day: Day, plan: Plan, more: Day, replanned: Plan) {
  require day.has_plan(plan) and more.has_plan(replanned)
  require identical(more.chores, day.chores)
  require every spell in day.spells { more.spells.has(spell) }
  claim replanned.timer_count() <= plan.timer_count()

  (few, many) = (page_turns(day.spells), page_turns(more.spells))

  // Each of the old page turns is still there.
  prove every turn in few { reading.is_turned(more.spells, turn) }
  fewest.easier_days_need_no_more(day.chores, few, more.chores, many)
}

// The claims about sleep share these helpers with the code, so here they're tied to what's entered.
pub proof fn depths_are_as_entered(states: SleepStates, gap: GapLength) {
  claim states.cost(:idle, gap) == states.idle.power * gap
  claim states.cost(:doze, gap) == states.doze.power * gap + states.doze.round_trip * 1000
  claim states.cost(:suspend, gap) == states.suspend.power * gap + states.suspend.round_trip * 1000
  claim states.cost(:hibernate, gap)
    == states.hibernate.power * gap + states.hibernate.round_trip * 1000
  claim every one: Depth {
    every other: Depth {
      one.is_deeper_than(other) == (states.at(one).power < states.at(other).power)
    }
  }
}

// Going to sleep never takes more from the battery than staying idle would have.
pub proof fn sleep_never_loses_energy(states: SleepStates, gap: GapLength, deepest: Depth) {
  claim states.cost(states.depth_for(gap, deepest: deepest), gap) <= states.idle.power * gap
}

// Under the same limit, a longer gap never gets a lighter sleep.
pub proof fn longer_sleep_is_no_lighter(
  states: SleepStates,
  short: GapLength,
  long: GapLength,
  deepest: Depth,
) {
  require short <= long
  claim not states.depth_for(short, deepest: deepest)
    .is_deeper_than(states.depth_for(long, deepest: deepest))
}

spec fn is_during(spell: Spell, from: Int, to: Int) -> Bool {
  spell.start <= from and to <= spell.start + (spell.pages - 1) * spell.pace
}

// A reader never waits for the device to wake from a deeper sleep than the one that was set.
pub proof fn page_turns_stay_quick(day: Day, plan: Plan) {
  require day.has_plan(plan)
  claim every gap in plan.gaps {
    if day.spells.any(spell => is_during(spell, gap.from, gap.to)) {
      match day.hardware.between_pages {
        :automatic => true
        :idle => gap.depth is :idle
        :doze => gap.depth is :idle | :doze
        :suspend => gap.depth is :idle | :doze | :suspend
      }
    }
  }
}

// Nor does the device sleep more lightly than was set, in a gap that's long enough to repay it.
pub proof fn the_setting_is_used(day: Day, plan: Plan, set: Depth) {
  require day.has_plan(plan)
  require (day.hardware.between_pages, set) is (:idle, :idle)
    | (:doze, :doze)
    | (:suspend, :suspend)
  claim every gap in plan.gaps {
    is_repaid = every lighter: Depth {
      if set.is_deeper_than(lighter) {
        repays(day.hardware.sleep.at(set), day.hardware.sleep.at(lighter), gap.to - gap.from)
      }
    }

    if is_repaid and day.spells.any(spell => is_during(spell, gap.from, gap.to)) {
      gap.depth == set
    }
  }
}

// Two days that differ only in the setting differ only in how deeply they sleep between pages.
pub proof fn the_setting_moves_nothing(day: Day, plan: Plan, other: Day, replanned: Plan) {
  require day.has_plan(plan) and other.has_plan(replanned)
  require identical(other.chores, day.chores) and identical(other.spells, day.spells)
  require other.hardware == Hardware { ..day.hardware, between_pages: other.hardware.between_pages }
  claim replanned.wakeups == plan.wakeups
    and replanned.radio_starts == plan.radio_starts
    and replanned.runs == plan.runs
    and replanned.gaps.size == plan.gaps.size
  claim every i, gap in plan.gaps {
    replanned.gaps[i] == gap or day.spells.any(spell => is_during(spell, gap.from, gap.to))
  }
}

// On Automatic, no gap would cost less at another depth, whether or not it's between pages.
pub proof fn automatic_is_the_cheapest(day: Day, plan: Plan, rival: Depth) {
  require day.has_plan(plan) and day.hardware.between_pages == :automatic
  claim every gap in plan.gaps {
    gap.depth == day.hardware.sleep.depth_for(gap.to - gap.from)
      and day.hardware.sleep.cost(gap.depth, gap.to - gap.from)
        <= day.hardware.sleep.cost(rival, gap.to - gap.from)
  }
}
