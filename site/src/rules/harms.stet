// What would hurt someone who trusted a plan, worded without looking at how it's made. Nothing here
// runs. These are only proofs.
import ./chores { Chore, Occurrence, is_called_for }
import ./plan { Plan }
import ./sleep { GapLength, SleepStates }
import ./wakeups { Wakeup, is_in_order, is_rising }

// No other set of timers could serve the day's chores with fewer wakeups.
pub proof fn no_timer_is_wasted(listed: [Chore], turns: [Int], states: SleepStates, rival: [Int]) {
  require is_rising(turns) and turns.all(turn => 0 <= turn < 86_400)
  require every one: Occurrence {
    if is_called_for(listed, one) {
      rival.any(time => one.allows(time)) or turns.any(turn => one.allows(turn))
    }
  }

  claim Plan(listed, turns, states).timer_count() <= rival.size

  ours = Plan(listed, turns, states)
  prove every run in ours.runs { is_called_for(listed, run.occurrence) }
  prove every i in 0..ours.wakeups.size { is_matched(ours.wakeups, i, rival) }
  timers_are_outnumbered(ours.wakeups, rival, ours.wakeups.size)
}

// Each of our timers is matched by one of the rival's that comes after our previous wakeup.
spec fn is_matched(ours: [Wakeup], i: Int, rival: [Int]) -> Bool {
  not ours[i].is_timer()
    or rival.any(time => time <= ours[i].time and (i == 0 or ours[i - 1].time < time))
}

// So by the time of each of our wakeups, the rival has used at least as many timers as we have.
proof fn timers_are_outnumbered(ours: [Wakeup], rival: [Int], count: Int) {
  require is_in_order(ours) and 0 <= count <= ours.size
  require every i in 0..ours.size { is_matched(ours, i, rival) }
  claim if count > 0 {
    ours[..count].count(wakeup => wakeup.is_timer())
      <= rival.count(time => time <= ours[count - 1].time)
  }

  if count > 1 { timers_are_outnumbered(ours, rival, count - 1) }
}

// Going to sleep never takes more from the battery than staying idle would have.
pub proof fn sleep_never_loses_energy(states: SleepStates, gap: GapLength) {
  claim states.cost(states.depth_for(gap), gap) <= states.idle.power * gap
}

// A longer gap never gets a lighter sleep.
pub proof fn longer_sleep_is_no_lighter(states: SleepStates, short: GapLength, long: GapLength) {
  require short <= long
  claim not states.depth_for(short).is_deeper_than(states.depth_for(long))
}
