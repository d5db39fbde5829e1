// A plan is read a step at a time. Step 0 is the start of the day, and step n is its nth wakeup.
// Each step is followed by the gap that has its number.
import ./plan { Plan, Run }
import ./wakeups { Wakeup, count_until }

pub fn wakeup_at(plan: Plan, step: Int) -> Wakeup? {
  if step == 0 { none } else { plan.wakeups[step - 1] }
}

pub fn time_of(plan: Plan, step: Int) -> Int { plan.gaps[step].from }

// The step of the wakeup that's nearest to `time`, or the earlier of two that are equally near.
pub fn step_near(plan: Plan, time: Int) -> Int {
  claim if plan.wakeups.is_empty() {
    result == 0
  } else {
    1 <= result <= plan.wakeups.size and every wakeup in plan.wakeups {
      distance(plan.wakeups[result - 1].time, time) <= distance(wakeup.time, time)
    }
  }

  passed = count_until(plan.wakeups, time)
  next = plan.wakeups.get(passed) else return passed
  if passed == 0 or next.time - time < time - time_of(plan, passed) { passed + 1 } else { passed }
}

spec fn distance(a: Int, b: Int) -> Int { max(a - b, b - a) }

// How an occurrence stands at a step.
pub type Standing = done | forcing | joining | waiting | ahead

pub fn standing(plan: Plan, position: Size, step: Int) -> Standing {
  run = plan.runs[position]
  wakeup = wakeup_at(plan, step) else return :ahead
  if run.time < wakeup.time { return :done }
  if run.time > wakeup.time {
    return if run.occurrence.due <= wakeup.time { :waiting } else { :ahead }
  }

  if wakeup.forced_by == position { :forcing } else { :joining }
}

// The runs that stand in one of these ways at a step, with the most urgent first.
pub fn runs_that_are(plan: Plan, step: Int, wanted: [Standing]) -> List<Run> {
  var found = List<Run>()
  for position, run in plan.runs {
    if wanted.has(standing(plan, position, step)) { found.push(run) }
  }

  found
}

// The run that starts the radio at a step, if it comes on.
pub fn radio_starter(plan: Plan, step: Int) -> Run? {
  wakeup = try wakeup_at(plan, step)
  start = try plan.radio_starts.first_where(it => it.time == wakeup.time)
  plan.runs[start.forced_by]
}
