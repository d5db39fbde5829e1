// A day that's small enough to work out by hand, which many tests share.
//
//   Occurrence   Window          Served   Why
//   Clock        01:00 to 01:10  01:10    Its deadline forces wakeup 1.
//   Sync         01:05 to 03:05  02:00    It lets 01:10 pass, since Mail starts the radio later.
//   Log          00:30 to 01:30  01:10    It joins.
//   Mail         02:00 to 02:00  02:00    Its deadline forces wakeup 2, and starts the radio.
//   Clock        09:00 to 09:10  09:05    It joins the first of three page turns, 30 s apart.
//   Clock        17:00 to 17:10  17:10    Its deadline forces wakeup 6.
import ./chores { Chore, DueRange }
import ./day { Day, Hardware }
import ./examples { Example }
import ./reading { Spell }
import ./sleep { PageSleep, SleepState, SleepStates }

// Doze pays after 10 s, suspend after 100 s and hibernate after 1,000 s.
pub const round_states = SleepStates {
  idle: SleepState { power: 10_000, round_trip: 0 },
  doze: SleepState { power: 4000, round_trip: 60 },
  suspend: SleepState { power: 1000, round_trip: 360 },
  hibernate: SleepState { power: 100, round_trip: 1260 },
}

pub const small_day = Day {
  chores: [
    Chore { name: "Log", period: 1440, slack: 60, first_due: 30, work: 70 },
    Chore { name: "Clock", period: 480, slack: 10, first_due: 60, work: 10 },
    Chore { name: "Sync", period: 1440, slack: 120, first_due: 65, needs_radio: true, work: 900 },
    Chore { name: "Mail", period: 1440, slack: 0, first_due: 120, needs_radio: true, work: 500 },
  ],
  spells: [Spell { start: 32_700, pages: 3, pace: 30 }],
  hardware: Hardware {
    wakeup: 200,
    radio_start: 5000,
    page_turn: 300,
    battery: 1000,
    sleep: round_states,
  },
}

// A day whose chores all wait until midnight.
//
//   Occurrence   Window          Served   The gap before it
//   Page turn    23:50                    23 h 50 min in hibernation
//   Backup       23:55 to 24:00  24:00    10 min in suspend
//   Index        23:59 to 24:59  24:00    It joins.
//   Sync         23:58 to 24:30  24:00    It joins, and starts the radio for both.
pub const late_day = Day {
  ..small_day,
  chores: [
    Chore { name: "Backup", period: 1440, slack: 5, first_due: 1435, work: 70 },
    Chore { name: "Index", period: 1440, slack: 60, first_due: 1439, needs_radio: true, work: 10 },
    Chore { name: "Sync", period: 1440, slack: 32, first_due: 1438, needs_radio: true, work: 900 },
  ],
  spells: [Spell { start: 85_800, pages: 1, pace: 1 }],
}

// An hourly chore that can't be late, needs no radio and costs nothing to run.
pub fn hourly(name: Str, first_due: Int) -> Chore {
  Chore { name, period: 60, slack: 0, first_due }
}

pub fn between(earliest: Int, latest: Int) -> DueRange { DueRange { earliest, latest } }

// A day with the examples' costs, and no reading.
pub fn day_of(chores: [Chore]) -> Day { Day { ..Example.blank.day(), chores } }

pub const hourly_day = day_of([hourly("Tick", 0)])

pub fn with_page_sleep(day: Day, between_pages: PageSleep) -> Day {
  Day { ..day, hardware: Hardware { ..day.hardware, between_pages } }
}
