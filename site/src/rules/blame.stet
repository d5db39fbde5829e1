// What each chore costs in wakeups.
import ./chores { Chore, occurrences }
import ./fewest { is_fewest }
import ./plan { Plan }
import ./reading { page_turns }
import ./setup { Setup }
import ./wakeups { Wakeup, choose_wakeups }

part proofs/blame

// `forced` counts the wakeups that the chore's deadlines set, and these add up to the day's timer
// wakeups. `avoidable` is how many fewer there would be without the chore. It's often less, since
// the chores that joined it would then need wakeups of their own.
pub data Blame { runs: Int, forced: Int, radio_starts: Int, avoidable: Int }

// One for each chore, in the same order.
pub fn blame_each(setup: Setup, plan: Plan) -> List<Blame> {
  claim result.size == setup.chores.size
  claim if setup.has_plan(plan) {
    every chore, blame in result { is_blame_of(blame, chore, setup, plan) }
  }

  // Each timer and each radio start is blamed on just one chore.
  claim if setup.has_plan(plan) {
    result.sum(blame => blame.forced) == plan.timer_count()
      and result.sum(blame => blame.radio_starts) == plan.radio_starts.size
  }

  blames = List.filled_by(setup.chores.size, chore => blame_of(chore, setup, plan))
  proof if setup.has_plan(plan) { all_are_blamed(blames, setup, plan) }
  blames
}

// A chore's figures are right. `avoidable` leaves just the timers that the other chores need.
spec fn is_blame_of(blame: Blame, chore: Size, setup: Setup, plan: Plan) -> Bool {
  blame.runs == setup.chores[chore].times_due()
    and blame.forced == timers_forced_by(chore, plan)
    and blame.radio_starts == starts_forced_by(chore, plan)
    and is_fewest(
      plan.timer_count() - blame.avoidable,
      setup.chores.without(chore),
      page_turns(setup.sittings),
    )
    and 0 <= blame.avoidable <= blame.forced
}

spec fn timers_forced_by(chore: Int, plan: Plan) -> Int {
  plan.wakeups.count(
    wakeup => wakeup.forced_by is some(cause) and plan.runs[cause].occurrence.chore == chore
  )
}

spec fn starts_forced_by(chore: Int, plan: Plan) -> Int {
  plan.radio_starts.count(start => plan.runs[start.forced_by].occurrence.chore == chore)
}

fn blame_of(chore: Size, setup: Setup, plan: Plan) -> Blame {
  claim if setup.has_plan(plan) { is_blame_of(result, chore, setup, plan) }

  others = setup.chores[..chore] + setup.chores[chore + 1..]
  prove identical(others, setup.chores.without(chore))
  proof if setup.has_plan(plan) { dropping_saves_at_most_those_forced(chore, setup, plan) }
  proof fewest.easier_days_need_no_more(
    setup.chores,
    page_turns(setup.sittings),
    others,
    page_turns(setup.sittings),
  )
  Blame {
    runs: plan.runs.count(run => run.occurrence.chore == chore),
    forced: plan.wakeups.count(
      wakeup => wakeup.forced_by.map(position => chore_at(plan, position)) == chore
    ),
    radio_starts: plan.radio_starts.count(start => chore_at(plan, start.forced_by) == chore),
    avoidable: plan.timer_count() - timers_needed(others, setup),
  }
}

fn chore_at(plan: Plan, position: Size) -> Int { plan.runs[position].occurrence.chore }

// How many timer wakeups the day would have with other chores. It's quicker than a whole plan.
pub fn timers_needed(listed: [Chore], setup: Setup) -> Int {
  claim is_fewest(result, listed, page_turns(setup.sittings))

  (found, turns) = (occurrences(listed), page_turns(setup.sittings))
  chosen = choose_wakeups(found, turns)
  proof fewest.rules_give_the_fewest(chosen, found, listed, turns)
  chosen.count(wakeup => wakeup.is_timer())
}
