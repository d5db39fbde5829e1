// What there is to gain by letting one chore start later.
import ./blame { timers_needed }
import ./fewest { is_fewest }
import ./reading { page_turns }
import ./setup { Setup, loosened }

// With at least this much slack, and less than the next level's, the day has this many timer
// wakeups.
pub data Level { slack: Int, timers: Int }

// Whether the day would need just this many timers, if the chore had this slack.
spec fn is_true_of(setup: Setup, chore: Size, slack: Int, timers: Int) -> Bool {
  chore < setup.chores.size
    and 0 <= slack < setup.chores[chore].period
    and is_fewest(timers, loosened(setup.chores, chore, slack), page_turns(setup.sittings))
}

spec fn holds_until(level: Level, end: Int, setup: Setup, chore: Size) -> Bool {
  level.slack < end
    and every slack in level.slack..end { is_true_of(setup, chore, slack, level.timers) }
}

// Each level is right for every slack until the next, which has fewer timers. The last is right
// until `end`.
spec fn is_staircase(steps: [Level], end: Int, setup: Setup, chore: Size) -> Bool {
  steps.size > 0
    and holds_until(steps[steps.size - 1], end, setup, chore)
    and every i in 1..steps.size {
      holds_until(steps[i - 1], steps[i].slack, setup, chore)
        and steps[i].timers < steps[i - 1].timers
    }
}

// Every slack at which the number of wakeups drops, starting from none at all.
pub fn levels(setup: Setup, chore: Size) -> List<Level> {
  require chore < setup.chores.size
  claim is_staircase(result, setup.chores[chore].period, setup, chore) and result[0].slack == 0
  claim terminates

  tightest = level_at(setup, chore, 0)
  loosest = level_at(setup, chore, setup.chores[chore].period - 1)
  [tightest] + drops_between(setup, chore, tightest, loosest)
}

fn level_at(setup: Setup, chore: Size, slack: Int) -> Level {
  claim result.slack == slack and is_true_of(setup, chore, slack, result.timers)

  Level { slack, timers: timers_needed(setup.with_slack(chore, slack).chores, setup) }
}

// A wider window never adds a wakeup.
pub proof fn slack_never_adds_timers(setup: Setup, chore: Size, tight: Level, loose: Level) {
  require is_true_of(setup, chore, tight.slack, tight.timers)
  require is_true_of(setup, chore, loose.slack, loose.timers)
  require tight.slack <= loose.slack
  claim loose.timers <= tight.timers

  // So there's no drop between two slacks that need the same number.
  claim if loose.timers == tight.timers { holds_until(tight, loose.slack + 1, setup, chore) }

  wider_needs_no_more(setup, chore, tight.slack, loose.slack)
  prove every slack in tight.slack..=loose.slack {
    if loose.timers == tight.timers { is_true_of(setup, chore, slack, tight.timers) }
  } by {
    wider_needs_no_more(setup, chore, tight.slack, slack)
    wider_needs_no_more(setup, chore, slack, loose.slack)
  }
}

proof fn wider_needs_no_more(setup: Setup, chore: Size, tight: Int, loose: Int) {
  require chore < setup.chores.size and 0 <= tight <= loose < setup.chores[chore].period

  spec turns = page_turns(setup.sittings)
  spec before = loosened(setup.chores, chore, tight)
  spec after = loosened(setup.chores, chore, loose)
  claim every timers: List<Int> {
    if fewest.is_enough(timers, before, turns) { fewest.is_enough(timers, after, turns) }
  }

  // A wider window still holds whichever wakeup served the narrower one.
  fewest.easier_days_need_no_more(before, turns, after, turns)
}

// There's no drop between two slacks that need the same number, so most of them needn't be tried.
fn drops_between(setup: Setup, chore: Size, low: Level, high: Level) -> List<Level> {
  proved require is_true_of(setup, chore, low.slack, low.timers)
  proved require is_true_of(setup, chore, high.slack, high.timers) and low.slack <= high.slack
  claim is_staircase([low] + result, high.slack + 1, setup, chore)
  claim (result.last() else low).timers == high.timers
  claim terminates
  decreases high.slack - low.slack

  proof slack_never_adds_timers(setup, chore, low, high)
  if low.timers == high.timers { return [] }
  if high.slack == low.slack + 1 { return [high] }
  middle = level_at(setup, chore, (low.slack + high.slack) / 2)
  drops_between(setup, chore, low, middle) + drops_between(setup, chore, middle, high)
}
