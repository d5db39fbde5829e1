// At which wakeups the radio comes on. Starting it is dear, so a chore that needs it lets wakeups
// pass until the last one in its window, and takes along every other that's waiting by then. That
// never adds a wakeup.
import ./chores { Occurrence }
import ./wakeups { Wakeup, count_until, is_in_order }

// `forced_by` is the position of the occurrence that couldn't wait for another wakeup.
pub data RadioStart { time: Int, forced_by: Size }

// A start is needed if it's at the last wakeup in the window of a chore that uses the radio, and
// the radio hasn't been on earlier in that window.
pub spec fn is_last_chance(
  start: RadioStart,
  all: [RadioStart],
  occurrences: [Occurrence],
  wakeups: [Wakeup],
) -> Bool {
  urgent = occurrences.get(start.forced_by) else return false
  urgent.needs_radio
    and urgent.allows(start.time)
    and wakeups.any(wakeup => wakeup.time == start.time)
    and not wakeups.any(wakeup => start.time < wakeup.time <= urgent.deadline)
    and not all.any(other => urgent.due <= other.time < start.time)
}

pub fn choose_radio_starts(occurrences: [Occurrence], wakeups: [Wakeup]) -> List<RadioStart> {
  proved require chores.is_by_deadline(occurrences) and is_in_order(wakeups)
  proved require every one in occurrences {
    any wakeup in wakeups { one.allows(wakeup.time) }
  }

  claim every later in 0..result.size {
    every earlier in 0..later { result[earlier].time < result[later].time }
  }

  claim every one in occurrences {
    if one.needs_radio {
      any start in result { one.allows(start.time) }
    }
  }

  claim every start in result { is_last_chance(start, result, occurrences, wakeups) }

  // A start is blamed on the first occurrence that no earlier start has served.
  claim every start in result {
    every earlier in 0..start.forced_by {
      if occurrences[earlier].needs_radio {
        any other in result {
          other.time < start.time and occurrences[earlier].allows(other.time)
        }
      }
    }
  }

  var starts = List<RadioStart>()
  for position, urgent in occurrences {
    invariant every later in 0..starts.size {
      every earlier in 0..later { starts[earlier].time < starts[later].time }
    }

    invariant every start in starts {
      start.forced_by < position and is_last_chance(start, starts, occurrences, wakeups)
    }

    if not urgent.needs_radio { continue }
    if starts.last() is some(latest) and urgent.allows(latest.time) { continue }
    last_chance = wakeups[count_until(wakeups, urgent.deadline) - 1]
    starts.push(RadioStart { time: last_chance.time, forced_by: position })
  }

  starts
}
