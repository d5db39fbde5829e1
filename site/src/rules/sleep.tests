import ./samples { round_states }

test "a gap that only just pays for a deeper sleep doesn't get it" {
  expect [0, 10, 11, 100, 101, 1000, 1001].map(gap => round_states.depth_for(gap).name)
    == ["idle", "idle", "doze", "doze", "suspend", "suspend", "hibernate"]
}

expect Depth.all.map(depth => round_states.break_even(depth)) == [0, 11, 101, 1001]
expect round_states.cost(:suspend, 200) == 560_000

test "a limit keeps a long sleep light, and doesn't make a short one deeper" {
  expect [10, 11, 100, 101, 1001].map(gap => round_states.depth_for(gap, deepest: :suspend).name)
    == ["idle", "doze", "doze", "suspend", "suspend"]
  expect round_states.depth_for(1001, deepest: :idle) == :idle
}

test "a state that's never the cheapest is skipped" {
  skipping = SleepStates { ..round_states, suspend: SleepState { power: 3900, round_trip: 1200 } }
  expect skipping.depth_for(307) == :doze and skipping.depth_for(308) == :hibernate

  // Without Hibernate, Suspend has to repay Doze by itself.
  expect [308, 11_400, 11_401].map(gap => skipping.depth_for(gap, deepest: :suspend).name)
    == ["doze", "doze", "suspend"]
}
