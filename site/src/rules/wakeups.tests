fn windows(spans: [(Int, Int)]) -> List<Occurrence> {
  spans.map(((due, deadline)) => Occurrence { chore: 0, due, deadline, needs_radio: false })
}

fn timer(time: Int, position: Size) -> Wakeup { Wakeup { time, forced_by: position } }

fn page_turn(time: Int) -> Wakeup { Wakeup { time, forced_by: none } }

test "overlapping windows share the wakeup at the earliest deadline" {
  expect choose_wakeups(windows([(0, 10), (5, 30), (11, 40)]), []) == [timer(10, 0), timer(40, 2)]
}

test "a window that opens just as another closes shares its wakeup" {
  expect choose_wakeups(windows([(0, 10), (10, 20)]), []) == [timer(10, 0)]
}

test "a page turn at either end of a window makes its timer needless" {
  expect choose_wakeups(windows([(5, 10)]), [5]) == [page_turn(5)]
  expect choose_wakeups(windows([(5, 10)]), [10]) == [page_turn(10)]
}

test "a page turn just outside a window doesn't" {
  expect choose_wakeups(windows([(5, 10)]), [4, 11]) == [page_turn(4), timer(10, 0), page_turn(11)]
}

expect choose_wakeups([], []).is_empty()
