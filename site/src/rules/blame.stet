// What each chore costs in wakeups.
import ./chores { Chore, occurrences }
import ./day { Day }
import ./fewest { is_fewest }
import ./plan { Plan }
import ./reading { page_turns }
import ./wakeups { Wakeup, choose_wakeups }

part proofs/blame

// `forced` counts the wakeups that the chore's deadlines set, and these add up to the day's timer
// wakeups. `avoidable` is how many fewer there would be without the chore. It's often less, since
// the chores that joined it would then need wakeups of their own.
pub data Blame { runs: Int, forced: Int, radio_starts: Int, avoidable: Int }

// One for each chore, in the same order.
pub fn blame_each(day: Day, plan: Plan) -> List<Blame> {
  claim result.size == day.chores.size
  claim if day.has_plan(plan) {
    every chore, blame in result { is_blame_of(blame, chore, day, plan) }
  }

  // Each timer and each radio start is blamed on just one chore.
  claim if day.has_plan(plan) {
    result.sum(blame => blame.forced) == plan.timer_count()
      and result.sum(blame => blame.radio_starts) == plan.radio_starts.size
  }

  blames = List.filled_by(day.chores.size, chore => blame_of(chore, day, plan))
  proof if day.has_plan(plan) { all_are_blamed(blames, day, plan) }
  blames
}

// A chore's figures are right. `avoidable` leaves just the timers that the other chores need.
spec fn is_blame_of(blame: Blame, chore: Size, day: Day, plan: Plan) -> Bool {
  blame.runs == day.chores[chore].times_due()
    and blame.forced == timers_forced_by(chore, plan)
    and blame.radio_starts == starts_forced_by(chore, plan)
    and is_fewest(
      plan.timer_count() - blame.avoidable,
      day.chores.without(chore),
      page_turns(day.spells),
    )
    and 0 <= blame.avoidable <= blame.forced
}

spec fn timers_forced_by(chore: Int, plan: Plan) -> Int {
  plan.wakeups.count(
    wakeup => wakeup.forced_by is some(cause) and plan.runs[cause].occurrence.chore == chore
  )
}

spec fn starts_forced_by(chore: Int, plan: Plan) -> Int {
  plan.radio_starts.count(start => plan.runs[start.forced_by].occurrence.chore == chore)
}

fn blame_of(chore: Size, day: Day, plan: Plan) -> Blame {
  claim if day.has_plan(plan) { is_blame_of(result, chore, day, plan) }

  others = day.chores[..chore] + day.chores[chore + 1..]
  prove identical(others, day.chores.without(chore))
  proof if day.has_plan(plan) { dropping_saves_at_most_those_forced(chore, day, plan) }
  proof fewest.easier_days_need_no_more(
    day.chores,
    page_turns(day.spells),
    others,
    page_turns(day.spells),
  )
  Blame {
    runs: plan.runs.count(run => run.occurrence.chore == chore),
    forced: plan.wakeups.count(
      wakeup => wakeup.forced_by.map(position => chore_at(plan, position)) == chore
    ),
    radio_starts: plan.radio_starts.count(start => chore_at(plan, start.forced_by) == chore),
    avoidable: plan.timer_count() - timers_needed(others, day),
  }
}

fn chore_at(plan: Plan, position: Size) -> Int { plan.runs[position].occurrence.chore }

// How many timer wakeups the day would have with other chores. It's quicker than a whole plan.
pub fn timers_needed(listed: [Chore], day: Day) -> Int {
  claim is_fewest(result, listed, page_turns(day.spells))

  (found, turns) = (occurrences(listed), page_turns(day.spells))
  chosen = choose_wakeups(found, turns)
  proof fewest.rules_give_the_fewest(chosen, found, listed, turns)
  chosen.count(wakeup => wakeup.is_timer())
}
