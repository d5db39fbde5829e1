// A device that lives through two days a second at a time, for tests to compare the plan with. It
// follows README.md, and calls none of the code that makes a plan.
import ./chores { Chore }
import ./day { Day, Hardware }
import ./reading { Spell }
import ./samples { small_day }
import ./sleep { PageSleep }

pub data Job { chore: Int, due: Int, deadline: Int, needs_radio: Bool }

// What happened at one wakeup. `timer_for` is none if a page was turned.
pub data Waking {
  time: Int,
  timer_for: Job?,
  radio_for: Job? = none,
  served: List<Job> = [],
  left_waiting: List<Job> = [],
}

fn by_urgency(jobs: [Job]) -> List<Job> {
  jobs.sorted_by(job => (job.deadline, job.deadline - job.due, job.chore))
}

fn jobs_of(day: Day) -> List<Job> {
  var jobs = List<Job>()
  for index, chore in day.chores {
    for due in chore.first_due * 60..86_400 by chore.period * 60 {
      deadline = due + chore.slack * 60
      jobs.push(Job { chore: index, due, deadline, needs_radio: chore.needs_radio })
    }
  }

  jobs.sorted_by(job => job.due)
}

// The device wakes for a page turn, or when a job that has seen no wakeup reaches its deadline.
fn wake_through(day: Day) -> List<Waking> {
  var is_turned = List.filled(2 * 86_400, false)
  for spell in day.spells {
    for page in 0..spell.pages { is_turned[spell.start + page * spell.pace] = true }
  }

  jobs = jobs_of(day)
  var diary = List<Waking>(), next = 0, alarm: Job? = none
  for now, turns_page in is_turned {
    while next < jobs.size and jobs[next].due == now {
      alarm = by_urgency([jobs[next], alarm else jobs[next]])[0]
      next += 1
    }

    if turns_page or alarm?.deadline == now {
      diary.push(Waking { time: now, timer_for: if turns_page { none } else { alarm } })
      alarm = none
    }
  }

  diary
}

// At each wakeup, the radio starts if a job that needs it can't last until the next.
pub fn live_through(day: Day) -> List<Waking> {
  var diary = wake_through(day), undone = by_urgency(jobs_of(day))
  for i in 0..diary.size {
    (now, next) = (diary[i].time, diary.get(i + 1)?.time else (2 * 86_400))
    ready = undone.filter(job => job.due <= now)
    radio_for = ready.first_where(job => job.needs_radio and job.deadline < next)
    served = ready.filter(job => not job.needs_radio or radio_for is not none)
    left_waiting = ready.filter(job => not served.has(job))
    undone.retain(job => not served.has(job))
    diary[i] = Waking { ..diary[i], radio_for, served, left_waiting }
  }

  diary
}

// Generated days are built from few values, so that windows often overlap, deadlines often tie, and
// page turns fall on, just inside and just outside a window's ends. Much of it is near midnight.
type Few = Int where 0 <= it < 8
data ChoreSketch { period: Few, slack: Few, first_due: Few, needs_radio: Bool, work: u8 }
data SpellSketch { start: Few, offset: Few, pages: Few, pace: Few }

pub data Sketch {
  chores: List<ChoreSketch>,
  spells: List<SpellSketch>,
  hardware: Hardware?,
  between_pages: PageSleep,
} where chores.size <= 5 and spells.size <= 3

const sketched_minutes = [1400, 1410, 1420, 1430, 1439, 0, 10, 1200]

pub fn Sketch.day(self) -> Day {
  chores = List.filled_by(@chores.size, index => {
    sketch = @chores[index]
    period = [40, 60, 30, 90, 120, 360, 1440, 20][sketch.period]
    Chore {
      name: "Chore {index}",
      period,
      slack: min([10, 20, 30, 0, 1, 50, 200, 1439][sketch.slack], period - 1),
      first_due: sketched_minutes[sketch.first_due],
      needs_radio: sketch.needs_radio,
      work: sketch.work,
    }
  })

  spells = @spells.map(sketch => {
    start = sketched_minutes[sketch.start] * 60 + [0, 1, 59, 0, 30, 0, 1, 59][sketch.offset]
    pace = [600, 599, 60, 1, 10, 11, 101, 3600][sketch.pace]
    Spell { start, pages: min(sketch.pages + 1, (86_399 - start) / pace + 1), pace }
  })

  Day {
    chores,
    spells,
    hardware: Hardware { ..(@hardware else small_day.hardware), between_pages: @between_pages },
  }
}
