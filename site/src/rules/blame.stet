// What each chore costs in wakeups.
import ./chores { Chore, occurrences }
import ./fewest { is_fewest }
import ./plan { Plan }
import ./reading { page_turns }
import ./setup { Setup }
import ./wakeups { choose_wakeups }

// `forced` counts the wakeups that the chore's deadlines set, and these add up to the day's timer
// wakeups. `avoidable` is how many fewer there would be without the chore. It's often less, since
// the chores that joined it would then need wakeups of their own.
pub data Blame { runs: Int, forced: Int, radio_starts: Int, avoidable: Int }

// One for each chore, in the same order.
pub fn blame_each(setup: Setup, plan: Plan) -> List<Blame> {
  List.filled_by(setup.chores.size, chore => {
    others = setup.chores[..chore] + setup.chores[chore + 1..]
    Blame {
      runs: plan.runs.count(run => run.occurrence.chore == chore),
      forced: plan.wakeups.count(
        wakeup => wakeup.forced_by.map(position => chore_at(plan, position)) == chore
      ),
      radio_starts: plan.radio_starts.count(start => chore_at(plan, start.forced_by) == chore),
      avoidable: plan.timer_count() - timers_needed(others, setup),
    }
  })
}

fn chore_at(plan: Plan, position: Size) -> Int { plan.runs[position].occurrence.chore }

// How many timer wakeups the day would have with other chores. It's quicker than a whole plan.
pub fn timers_needed(listed: [Chore], setup: Setup) -> Int {
  claim is_fewest(result, listed, page_turns(setup.sittings))

  (found, turns) = (occurrences(listed), page_turns(setup.sittings))
  chosen = choose_wakeups(found, turns)
  proof fewest.rules_give_the_fewest(chosen, found, listed, turns)
  chosen.count(wakeup => wakeup.is_timer())
}
