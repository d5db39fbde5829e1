// What there is to gain by letting one chore start later.
import ./blame { timers_needed }
import ./day { Day, loosened }
import ./fewest { is_fewest }
import ./reading { page_turns }

// With at least this much slack, and less than the next level's, the day has this many timer
// wakeups.
pub data Level { slack: Int, timers: Int }

// Whether the day would need just this many timers, if the chore had this slack.
spec fn is_true_of(day: Day, chore: Size, slack: Int, timers: Int) -> Bool {
  chore < day.chores.size
    and 0 <= slack < day.chores[chore].period
    and is_fewest(timers, loosened(day.chores, chore, slack), page_turns(day.spells))
}

spec fn holds_until(level: Level, end: Int, day: Day, chore: Size) -> Bool {
  level.slack < end
    and every slack in level.slack..end { is_true_of(day, chore, slack, level.timers) }
}

// Each level is right for every slack until the next, which has fewer timers. The last is right
// until `end`.
spec fn is_staircase(steps: [Level], end: Int, day: Day, chore: Size) -> Bool {
  steps.size > 0
    and holds_until(steps[steps.size - 1], end, day, chore)
    and every i in 1..steps.size {
      holds_until(steps[i - 1], steps[i].slack, day, chore)
        and steps[i].timers < steps[i - 1].timers
    }
}

// Every slack at which the number of wakeups drops, starting from none at all.
pub fn levels(day: Day, chore: Size) -> List<Level> {
  require chore < day.chores.size
  claim is_staircase(result, day.chores[chore].period, day, chore) and result[0].slack == 0
  claim terminates

  tightest = level_at(day, chore, 0)
  loosest = level_at(day, chore, day.chores[chore].period - 1)
  [tightest] + drops_between(day, chore, tightest, loosest)
}

fn level_at(day: Day, chore: Size, slack: Int) -> Level {
  claim result.slack == slack and is_true_of(day, chore, slack, result.timers)

  Level { slack, timers: timers_needed(day.with_slack(chore, slack).chores, day) }
}

// A wider window never adds a wakeup.
pub proof fn slack_never_adds_timers(day: Day, chore: Size, tight: Level, loose: Level) {
  require is_true_of(day, chore, tight.slack, tight.timers)
  require is_true_of(day, chore, loose.slack, loose.timers)
  require tight.slack <= loose.slack
  claim loose.timers <= tight.timers

  // So there's no drop between two slacks that need the same number.
  claim if loose.timers == tight.timers { holds_until(tight, loose.slack + 1, day, chore) }

  wider_needs_no_more(day, chore, tight.slack, loose.slack)
  prove every slack in tight.slack..=loose.slack {
    if loose.timers == tight.timers { is_true_of(day, chore, slack, tight.timers) }
  } by {
    wider_needs_no_more(day, chore, tight.slack, slack)
    wider_needs_no_more(day, chore, slack, loose.slack)
  }
}

proof fn wider_needs_no_more(day: Day, chore: Size, tight: Int, loose: Int) {
  require chore < day.chores.size and 0 <= tight <= loose < day.chores[chore].period

  spec turns = page_turns(day.spells)
  spec before = loosened(day.chores, chore, tight)
  spec after = loosened(day.chores, chore, loose)
  claim every timers: List<Int> {
    if fewest.is_enough(timers, before, turns) { fewest.is_enough(timers, after, turns) }
  }

  // A wider window still holds whichever wakeup served the narrower one.
  fewest.easier_days_need_no_more(before, turns, after, turns)
}

// There's no drop between two slacks that need the same number, so most of them needn't be tried.
fn drops_between(day: Day, chore: Size, low: Level, high: Level) -> List<Level> {
  proved require is_true_of(day, chore, low.slack, low.timers)
  proved require is_true_of(day, chore, high.slack, high.timers) and low.slack <= high.slack
  claim is_staircase([low] + result, high.slack + 1, day, chore)
  claim (result.last() else low).timers == high.timers
  claim terminates
  decreases high.slack - low.slack

  proof slack_never_adds_timers(day, chore, low, high)
  if low.timers == high.timers { return [] }
  if high.slack == low.slack + 1 { return [high] }
  middle = level_at(day, chore, (low.slack + high.slack) / 2)
  drops_between(day, chore, low, middle) + drops_between(day, chore, middle, high)
}
