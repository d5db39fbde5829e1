import ./day { Day }
import ./device { Job, Sketch, Waking, live_through }
import ./examples { Example }
import ./samples { small_day }

test "a time leads to the nearest wakeup" {
  plan = small_day.plan()
  expect [0, 4200, 5700, 5701, 32_730, 86_400].map(time => step_near(plan, time))
    == [1, 1, 1, 2, 4, 6]
}

expect step_near(Example.blank.day().plan(), 4200) == 0

test "at the first wakeup, the clock forces it, the log joins and the sync waits for the radio" {
  plan = small_day.plan()
  expect plan.runs.map(run => small_day.chores[run.occurrence.chore].name)
    == ["Clock", "Log", "Mail", "Sync", "Clock", "Clock"]
  expect List.filled_by(6, i => standing(plan, i, 1).name)
    == ["forcing", "joining", "ahead", "waiting", "ahead", "ahead"]
  expect List.filled_by(6, i => standing(plan, i, 3).name)
    == ["done", "done", "done", "done", "joining", "ahead"]
}

fn job_of(run: Run) -> Job {
  one = run.occurrence
  Job { chore: one.chore, due: one.due, deadline: one.deadline, needs_radio: one.needs_radio }
}

// What the cards are told about each wakeup of the day's plan.
fn diary_of(day: Day) -> List<Waking> {
  plan = day.plan()
  List.filled_by(plan.wakeups.size, i => Waking {
    time: time_of(plan, i + 1),
    timer_for: runs_that_are(plan, i + 1, [:forcing]).first().map(job_of),
    radio_for: radio_starter(plan, i + 1).map(job_of),
    served: runs_that_are(plan, i + 1, [:forcing, :joining]).map(job_of),
    left_waiting: runs_that_are(plan, i + 1, [:waiting]).map(job_of),
  })
}

test "each step wakes, blames, starts the radio and serves as a simulated device does" (
  sketch: Sketch,
) {
  expect diary_of(sketch.day()) == live_through(sketch.day())
}

test "so does each step of the examples" {
  for day in Example.all.map(example => example.day()) + [small_day] {
    expect diary_of(day) == live_through(day)
  }
}
