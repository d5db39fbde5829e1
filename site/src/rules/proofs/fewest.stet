// Why the rules give the fewest timers: the windows that force ours don't overlap, so any rival
// needs a timer in each.
part of fewest

proof fn our_timers_are_enough(ours: [Wakeup], found: [Occurrence], listed: [Chore], turns: [Int]) {
  require keep_the_rules(ours, found, listed, turns)
  claim can_do_with(ours.count(wakeup => wakeup.is_timer()), listed, turns)

  spec timers = ours.filter(wakeup => wakeup.is_timer()).map(wakeup => wakeup.time)

  // Each window has one of our wakeups in it, and that's either a timer or a page turn.
  prove every wakeup in ours { timers.has(wakeup.time) or turns.has(wakeup.time) }
  enough_for_each_occurrence(timers, listed, turns)
}

// A rival needs a timer for each of ours that's blamed on a chore which it covers.
pub proof fn rival_needs_as_many(
  ours: [Wakeup],
  found: [Occurrence],
  listed: [Chore],
  turns: [Int],
  rival: [Int],
  is_counted: fn(Wakeup) -> Bool,
) {
  require keep_the_rules(ours, found, listed, turns)
  require every wakeup in ours {
    if is_counted(wakeup) {
      wakeup.forced_by is some(cause) and is_covered(listed[found[cause].chore], rival, turns)
    }
  }

  claim ours.count(is_counted) <= rival.size

  prove every wakeup in ours {
    if is_counted(wakeup) and wakeup.forced_by is some(cause) {
      is_any_within(rival, found[cause].due, wakeup.time)
    }
  }

  are_outnumbered(ours, wakeup => wakeup.time, is_counted, rival, ours.size)
}

// If each of ours that's counted is matched by one of the rival's times since our previous one,
// then by the time of each of ours, the rival has used at least as many as we have.
pub proof fn are_outnumbered<T: Exact>(
  ours: [T],
  time_of: fn(T) -> Int,
  is_counted: fn(T) -> Bool,
  rival: [Int],
  count: Int,
) {
  require 0 <= count <= ours.size
  require every i in 1..ours.size { time_of(ours[i - 1]) < time_of(ours[i]) }
  require every i in 0..ours.size {
    if is_counted(ours[i]) {
      any time in rival {
        time <= time_of(ours[i]) and (i == 0 or time_of(ours[i - 1]) < time)
      }
    }
  }

  claim if count > 0 {
    ours[..count].count(is_counted) <= rival.count(time => time <= time_of(ours[count - 1]))
  }

  if count > 1 { are_outnumbered(ours, time_of, is_counted, rival, count - 1) }
}

pub proof fn enough_for_each_occurrence(timers: [Int], listed: [Chore], turns: [Int]) {
  require every one: Occurrence {
    if is_called_for(listed, one) {
      is_any_within(timers, one.due, one.deadline) or is_any_within(turns, one.due, one.deadline)
    }
  }

  claim is_enough(timers, listed, turns)

  prove every index, chore in listed {
    every due in chore.first_due..1440 {
      if (due - chore.first_due) % chore.period == 0 {
        is_any_within(timers, due * 60, (due + chore.slack) * 60)
          or is_any_within(turns, due * 60, (due + chore.slack) * 60)
      }
    }
  } by {
    prove is_called_for(listed, Occurrence {
      chore: index,
      due: due * 60,
      deadline: (due + chore.slack) * 60,
      needs_radio: chore.needs_radio,
    })
  }
}
