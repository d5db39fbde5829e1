// When the device wakes: for each page turn, and otherwise only at the last moment that a waiting
// chore allows.
import ./chores { Occurrence, is_by_deadline }

// `forced_by` is the position of the occurrence whose deadline set the timer. It's none if the
// reader woke the device by turning a page.
pub data Wakeup { time: Int, forced_by: Size? }

pub fn Wakeup.is_timer(self) -> Bool { @forced_by is not none }

pub spec fn is_rising(times: [Int]) -> Bool {
  every later in 0..times.size {
    every earlier in 0..later { times[earlier] < times[later] }
  }
}

pub spec fn is_in_order(wakeups: [Wakeup]) -> Bool {
  every later in 0..wakeups.size {
    every earlier in 0..later { wakeups[earlier].time < wakeups[later].time }
  }
}

// A wakeup is needed if a page is turned then, or if it's at the deadline of an occurrence whose
// window has no other wakeup in it.
pub spec fn is_needed(
  wakeup: Wakeup,
  all: [Wakeup],
  occurrences: [Occurrence],
  turns: [Int],
) -> Bool {
  position = wakeup.forced_by else return turns.has(wakeup.time)
  urgent = occurrences.get(position) else return false
  wakeup.time == urgent.deadline
    and not turns.any(turn => urgent.allows(turn))
    and every other in all { other.time == wakeup.time or not urgent.allows(other.time) }
}

pub fn choose_wakeups(occurrences: [Occurrence], turns: [Int]) -> List<Wakeup> {
  proved require is_by_deadline(occurrences) and is_rising(turns)
  claim is_in_order(result)
  claim every one in occurrences {
    any wakeup in result { one.allows(wakeup.time) }
  }

  claim every turn in turns { result.has(Wakeup { time: turn, forced_by: none }) }
  claim result.count(wakeup => wakeup.forced_by is none) == turns.size
  claim every wakeup in result { is_needed(wakeup, result, occurrences, turns) }

  // A timer is blamed on the first occurrence that has no other wakeup.
  claim every wakeup in result {
    if wakeup.forced_by is some(cause) {
      every earlier in 0..cause {
        any other in result {
          other.time != wakeup.time and occurrences[earlier].allows(other.time)
        }
      }
    }
  }

  var wakeups = turns.map(turn => Wakeup { time: turn, forced_by: none })
  for position, urgent in occurrences {
    // Each timer so far was set by an earlier deadline, so a new one can't fall in its window.
    invariant every wakeup in wakeups {
      if wakeup.forced_by is some(cause) { cause < position }
    }

    in_time = count_until(wakeups, urgent.deadline)
    if in_time > 0 and urgent.allows(wakeups[in_time - 1].time) { continue }
    wakeups.insert(in_time, Wakeup { time: urgent.deadline, forced_by: position })
  }

  wakeups
}

// How many of the wakeups come at or before `time`.
pub fn count_until(wakeups: [Wakeup], time: Int) -> Int {
  claim 0 <= result <= wakeups.size
  claim if is_in_order(wakeups) {
    every i, wakeup in wakeups { (i < result) == (wakeup.time <= time) }
  }

  wakeups.partition_point(wakeup => wakeup.time <= time)
}
