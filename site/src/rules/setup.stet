// All that an engineer describes: the chores, the reading and the hardware.
import json { Json }
import ./chores { Chore, Millijoules }
import ./plan { Plan }
import ./reading { Sitting, page_turns }
import ./sleep { SleepStates }

// The page plans the day afresh at each move of a slider, and these keep that quick.
pub const max_chores = 16
pub const max_pages = 2000

pub type MilliwattHours = Int where 1 <= it <= 1_000_000, "Give from 1 to 1,000,000 mWh."

pub data Hardware {
  wakeup: Millijoules,
  radio_start: Millijoules,
  page_turn: Millijoules,
  battery: MilliwattHours,
  sleep: SleepStates,
}

pub data Setup { chores: List<Chore>, sittings: List<Sitting>, hardware: Hardware }
  where chores.size <= max_chores
    and sittings.sum(sitting => sitting.pages) <= max_pages
    and every chore in chores { chores.count(other => other.name == chore.name) == 1 }

pub Setup is Json

pub fn Setup.plan(self) -> Plan { Plan(@chores, page_turns(@sittings), @hardware.sleep) }

// The same day if no chore could be late, which is what sharing is measured against.
pub fn Setup.punctual(self) -> Setup {
  Setup { ..self, chores: @chores.map(chore => Chore { ..chore, slack: 0 }) }
}

pub fn Setup.with_slack(self, chore: Size, slack: Int) -> Setup {
  var changed = copy @chores
  changed[chore].slack = slack
  Setup { ..self, chores: changed }
}
