import ./reading { Spell }
import ./samples { round_states }

fn daily(first_due: Int, slack: Int, needs_radio: Bool = false) -> Chore {
  Chore { name: "Chore", period: 1440, slack, first_due, needs_radio }
}

test "a chore takes the first wakeup in its window, but a radio chore takes the last" {
  plan = Plan([daily(0, 60), daily(0, 60, needs_radio: true), daily(20, 0)], [600], round_states)
  expect plan.wakeups.map(wakeup => wakeup.time) == [600, 1200]
  expect plan.runs.map(run => (Int(run.occurrence.chore), run.time))
    == [(2, 1200), (0, 600), (1, 1200)]
  expect plan.timer_count() == 1
}

test "a page turn splits a gap, and each part gets its own depth" {
  expect Plan([daily(20, 0)], [], round_states).gaps[0]
    == Gap { from: 0, to: 1200, depth: :hibernate }
  expect Plan([daily(20, 0)], [1150], round_states).gaps == [
    Gap { from: 0, to: 1150, depth: :hibernate },
    Gap { from: 1150, to: 1200, depth: :doze },
    Gap { from: 1200, to: seconds_in_day, depth: :hibernate },
  ]
}

test "midnight isn't a deadline" {
  plan = Plan([daily(1439, 1439)], [], round_states)
  expect plan.wakeups.map(wakeup => wakeup.time) == [2878 * 60]
  expect plan.end() == 2878 * 60
}

test "a day with nothing in it is one long sleep" {
  expect Plan([], [], round_states).gaps == [Gap { from: 0, to: seconds_in_day, depth: :hibernate }]
}

// Small numbers, so that windows often overlap and deadlines often tie.
type Few = Int where 0 <= it <= 12
data Draft { period: Few, slack: Few, first_due: Few, needs_radio: Bool }
type Drafts = List<Draft> where it.size <= 5

fn to_chore(draft: Draft) -> Chore {
  period = (draft.period + 1) * 30
  Chore {
    name: "Chore",
    period,
    slack: draft.slack * 10 % period,
    first_due: draft.first_due * 10,
    needs_radio: draft.needs_radio,
  }
}

// Lives through two days a minute at a time, as a device would, and notes when it wakes.
fn simulated_wakeups(listed: [Chore], turns: [Int]) -> List<Int> {
  var times = List<Int>(), deadlines = List<Int>()
  for now in 0..2880 {
    for chore in listed {
      is_due = chore.first_due <= now < 1440 and (now - chore.first_due) % chore.period == 0
      if is_due { deadlines.push(now + chore.slack) }
    }

    if turns.has(now * 60) or deadlines.has(now) {
      times.push(now * 60)
      deadlines.clear()
    }
  }

  times
}

test "the plan wakes when a simulated device does" (drafts: Drafts, turn_steps: List<u8>) {
  listed = drafts.map(to_chore)
  turns =
    reading.page_turns(turn_steps.map(step => Spell { start: Int(step) * 300, pages: 1, pace: 1 }))

  expect Plan(listed, turns, round_states).wakeups.map(wakeup => wakeup.time)
    == simulated_wakeups(listed, turns)
}
