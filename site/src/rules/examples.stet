// Days to start from. The figures are plausible for an e-ink reader, but weren't measured on one.
import ./chores { Chore, DueRange }
import ./clock { hour, minute }
import ./day { Day, Hardware }
import ./reading { Spell }
import ./sleep { SleepState, SleepStates }

pub table Example | label: Str         | summary: Str {
  commuter        | "A commuter's day" | "Nine chores, and three spells of reading"
  untuned         | "Untuned firmware" | "The same day, with timers that nobody has loosened"
  three_timers    | "Three timers"     | "Few enough to follow every step"
  blank           | "A blank day"      | "For your own chores"
}

pub fn Example.day(self) -> Day {
  match self {
    :commuter => Day { chores: usual_chores, spells: usual_reading, hardware }
    :untuned => Day { chores: usual_chores.map(tightened), spells: usual_reading, hardware }
    :three_timers => Day { chores: three_chores, spells: [], hardware }
    :blank => Day { chores: [], spells: [], hardware }
  }
}

fn tightened(chore: Chore) -> Chore { Chore { ..chore, slack: chore.slack / 10 } }

fn with_limits(chore: Chore) -> Chore {
  due_range = DueRange { earliest: 0, latest: chore.period - 1 }
  Chore { ..chore, most_slack: chore.period * 2 / 3, due_range }
}

const hardware = Hardware {
  wakeup: 250,
  radio_start: 4000,
  page_turn: 300,
  battery: 5550,
  sleep: SleepStates {
    idle: SleepState { power: 30_000, round_trip: 0 },
    doze: SleepState { power: 8000, round_trip: 60 },
    suspend: SleepState { power: 2500, round_trip: 400 },
    hibernate: SleepState { power: 400, round_trip: 1500 },
  },
}

const usual_chores: List<Chore> = [
  with_limits(Chore { name: "Battery gauge", period: 12, slack: 2, first_due: 4, work: 15 }),
  Chore { name: "Cover clock", period: 15, slack: 3, work: 120 },
  with_limits(Chore { name: "Panel temperature", period: 20, slack: 8, first_due: 7, work: 10 }),
  with_limits(Chore { name: "Save position", period: 30, slack: 18, first_due: 5, work: 40 }),
  with_limits(Chore { name: "Flush logs", period: 60, slack: 40, first_due: 25, work: 90 }),
  with_limits(Chore {
    name: "Sync progress",
    period: 45,
    slack: 25,
    first_due: 10,
    needs_radio: true,
    work: 400,
  }),
  with_limits(Chore {
    name: "Fetch deliveries",
    period: 60,
    slack: 5,
    first_due: 20,
    needs_radio: true,
    work: 600,
  }),
  with_limits(Chore {
    name: "Set the clock",
    period: 180,
    slack: 90,
    first_due: 30,
    needs_radio: true,
    work: 150,
  }),
  Chore {
    name: "Check for updates",
    period: 1440,
    slack: 240,
    first_due: 180,
    needs_radio: true,
    work: 2500,
  },
]

const usual_reading: List<Spell> = [
  Spell { start: 7 * hour + 50 * minute, pages: 24, pace: 55 },
  Spell { start: 17 * hour + 40 * minute, pages: 20, pace: 70 },
  Spell { start: 22 * hour + 10 * minute, pages: 30, pace: 50 },
]

const three_chores: List<Chore> = [
  with_limits(Chore { name: "Battery gauge", period: 60, slack: 10, work: 15 }),
  with_limits(Chore { name: "Flush logs", period: 90, slack: 25, first_due: 20, work: 90 }),
  with_limits(Chore {
    name: "Sync progress",
    period: 180,
    slack: 100,
    first_due: 40,
    needs_radio: true,
    work: 400,
  }),
]

test "every example has a plan" {
  for example in Example.all { expect example.day().plan().gaps.size >= 1 }
}

test "every chore but two has limits, in every example" {
  for chore in each(Example.all).day().chores {
    if chore.name is "Cover clock" | "Check for updates" {
      expect chore.most_slack is none and chore.due_range is none
    } else {
      expect [(12, 8), (20, 13), (30, 20), (45, 30), (60, 40), (90, 60), (180, 120)].any(
        ((period, most)) => chore.period == period and chore.most_slack == most
      )
      expect chore.due_range == DueRange { earliest: 0, latest: chore.period - 1 }
    }
  }
}
