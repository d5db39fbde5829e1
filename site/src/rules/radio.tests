// Each window is its due time, its deadline and whether it needs the radio.
fn start_times(windows: [(Int, Int, Bool)], wakeup_times: [Int]) -> List<Int> {
  occurrences = windows.map(((due, deadline, needs_radio)) => Occurrence {
    chore: 0,
    due,
    deadline,
    needs_radio,
  })

  all = wakeup_times.map(time => Wakeup { time, forced_by: none })
  choose_radio_starts(occurrences, all).map(start => start.time)
}

test "the radio waits for the last wakeup in the window, so that two chores share one start" {
  expect start_times([(0, 35, true), (25, 60, true)], [10, 20, 30, 40]) == [30]
}

test "a chore that comes due after the start needs another" {
  expect start_times([(0, 35, true), (31, 60, true)], [10, 20, 30, 40]) == [30, 40]
}

test "the radio stays off for chores that don't need it" {
  expect start_times([(0, 35, false)], [10]).is_empty()
}
