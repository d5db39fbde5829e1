// A plan is read a step at a time. Step 0 is the start of the day, and step n is its nth wakeup.
// Each step is followed by the gap that has its number.
import ./plan { Plan }
import ./wakeups { Wakeup, count_until }

pub fn wakeup_at(plan: Plan, step: Int) -> Wakeup? {
  if step == 0 { none } else { plan.wakeups[step - 1] }
}

pub fn time_of(plan: Plan, step: Int) -> Int { plan.gaps[step].from }

// The step of the wakeup that's nearest to `time`, or the earlier of two that are equally near.
pub fn step_near(plan: Plan, time: Int) -> Int {
  passed = count_until(plan.wakeups, time)
  next = plan.wakeups.get(passed) else return passed
  if passed == 0 or next.time - time < time - time_of(plan, passed) { passed + 1 } else { passed }
}
