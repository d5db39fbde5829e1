// What there is to gain by letting one chore start later.
import ./blame { timers_needed }
import ./setup { Setup }

// With at least this much slack, and less than the next level's, the day has this many timer
// wakeups.
pub data Level { slack: Int, timers: Int }

// Every slack at which the number of wakeups drops, starting from none at all.
pub fn levels(setup: Setup, chore: Size) -> List<Level> {
  tightest = level_at(setup, chore, 0)
  loosest = level_at(setup, chore, setup.chores[chore].period - 1)
  [tightest] + drops_between(setup, chore, tightest, loosest)
}

fn level_at(setup: Setup, chore: Size, slack: Int) -> Level {
  Level { slack, timers: timers_needed(setup.with_slack(chore, slack).chores, setup) }
}

// A wider window never adds a wakeup, since a plan has the fewest that are possible. So there's no
// drop between two slacks that need the same number, and most of them needn't be tried.
fn drops_between(setup: Setup, chore: Size, low: Level, high: Level) -> List<Level> {
  if low.timers == high.timers { return [] }
  if high.slack == low.slack + 1 { return [high] }
  middle = level_at(setup, chore, (low.slack + high.slack) / 2)
  drops_between(setup, chore, low, middle) + drops_between(setup, chore, middle, high)
}
