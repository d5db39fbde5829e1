// All that an engineer describes: the chores, the reading and the hardware.
import json { Json }
import ./chores { Chore, Millijoules, Occurrence, is_called_for }
import ./fewest { is_fewest }
import ./plan { Gap, Plan, is_fairly_blamed, is_prompt, is_repaid, is_served, is_unavoidable }
import ./reading { Spell, is_between_pages, is_turned, page_turns }
import ./sleep { Depth, PageSleep, SleepStates }
import ./wakeups { Wakeup }

// The page plans the day afresh at each move of a slider, and these keep that quick.
pub const max_chores = 16
pub const max_pages = 2000

pub type MilliwattHours = Int where 1 <= it <= 1_000_000

pub data Hardware {
  wakeup: Millijoules,
  radio_start: Millijoules,
  page_turn: Millijoules,
  battery: MilliwattHours,
  sleep: SleepStates,
  between_pages: PageSleep = :automatic,
}

pub data Day { chores: List<Chore>, spells: List<Spell>, hardware: Hardware }
  where chores.size <= max_chores
    and spells.sum(spell => spell.pages) <= max_pages
    and every chore in chores { chores.count(other => other.name == chore.name) == 1 }

// Saved days and files have always had this name for the spells.
pub Day is Json { spells as "sittings" }

// This is the plan that the page shows. Its claims are about what the engineer entered, so they'd
// be refused if it were made from other chores, page turns or costs.
pub fn Day.plan(self) -> Plan {
  claim never panics
  claim terminates

  // Rule 1: every occurrence is served exactly once, within its window, and nothing else is.
  claim every one: Occurrence {
    result.runs.count(run => run.occurrence == one)
      == if is_called_for(@chores, one) { 1 } else { 0 }
  }

  claim every index, chore in @chores {
    result.runs.count(run => run.occurrence.chore == index) == chore.times_due()
  }

  claim every run in result.runs { is_served(run, result) }

  // The device wakes without a timer for just the page turns that were entered.
  claim every time: Int {
    result.wakeups.has(Wakeup { time, forced_by: none }) == is_turned(@spells, time)
  }

  claim result.wakeups.count(wakeup => wakeup.forced_by is none) == page_turns(@spells).size

  // Rule 2: a timer is at a deadline, whose window has no other wakeup and no page turn.
  claim every wakeup in result.wakeups {
    if wakeup.forced_by is some(position) {
      urgent = result.runs[position].occurrence
      is_called_for(@chores, urgent)
        and wakeup.time == urgent.deadline
        and result.wakeups.count(other => urgent.due <= other.time <= urgent.deadline) == 1
        and every time in urgent.due..=urgent.deadline { not is_turned(@spells, time) }
    }
  }

  // No plan could have fewer timers.
  claim is_fewest(result.timer_count(), @chores, page_turns(@spells))

  // A chore joins the first wakeup that can serve it, and the radio starts only at a last chance.
  claim every run in result.runs { is_prompt(run, result) }
  claim every start in result.radio_starts { is_unavoidable(start, result) }

  // The most urgent occurrence takes the blame.
  claim is_fairly_blamed(result)

  // Rule 3: a deeper sleep is chosen only if its gap repays it, and no depth that's allowed there
  // would cost less.
  claim every gap in result.gaps {
    is_repaid(gap, @hardware.sleep)
      and gap.depth == @hardware.sleep.depth_for(gap.to - gap.from, deepest: @deepest_in(gap))
  }

  var planned = Plan(@chores, page_turns(@spells), @hardware.sleep)
  if @hardware.between_pages != :automatic {
    planned.limit_sleep(@spells, @hardware.sleep, @hardware.between_pages.deepest)
  }

  planned
}

pub spec fn Day.deepest_in(self, gap: Gap) -> Depth {
  if is_between_pages(@spells, gap.from, gap.to) {
    @hardware.between_pages.deepest
  } else {
    :hibernate
  }
}

// Whether this is the day's own plan. The bill and the table are claimed only if they're given
// that.
pub spec fn Day.has_plan(self, plan: Plan) -> Bool {
  @plan() returns _ and identical(plan, @plan())
}

// The same day if no chore could be late, which is what sharing is measured against.
pub fn Day.punctual(self) -> Day {
  claim @differs_only_in_chores(result) and result.chores.size == @chores.size
  claim every index, chore in @chores { result.chores[index] == Chore { ..chore, slack: 0 } }

  Day { ..self, chores: @chores.map(chore => Chore { ..chore, slack: 0 }) }
}

pub fn Day.with_slack(self, chore: Size, slack: Int) -> Day {
  require chore < @chores.size and 0 <= slack < @chores[chore].period
  claim @differs_only_in_chores(result)
    and identical(result.chores, loosened(@chores, chore, slack))

  var changed = copy @chores
  changed[chore].slack = slack
  Day { ..self, chores: changed }
}

// The same chores, except that one has this slack.
pub spec fn loosened(listed: [Chore], chore: Size, slack: Int) -> [Chore] {
  require chore < listed.size and 0 <= slack < listed[chore].period

  listed.with_item_at(chore, Chore { ..listed[chore], slack })
}

pub spec fn Day.differs_only_in_chores(self, other: Day) -> Bool {
  identical(other.spells, @spells) and identical(other.hardware, @hardware)
}
