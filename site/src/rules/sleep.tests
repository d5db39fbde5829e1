// Doze ties with idle at 10 s, suspend with doze at 100 s, and hibernate with suspend at 1,000 s.
const states = SleepStates {
  idle: SleepState { power: 10_000, round_trip: 0 },
  doze: SleepState { power: 4000, round_trip: 60 },
  suspend: SleepState { power: 1000, round_trip: 360 },
  hibernate: SleepState { power: 100, round_trip: 1260 },
}

test "a gap that only just pays for a deeper sleep doesn't get it" {
  expect [0, 10, 11, 100, 101, 1000, 1001].map(gap => states.depth_for(gap).name)
    == ["idle", "idle", "doze", "doze", "suspend", "suspend", "hibernate"]
}

expect Depth.all.map(depth => states.break_even(depth)) == [0, 11, 101, 1001]
expect states.cost(:suspend, 200) == 560_000

test "a state that's never the cheapest is skipped" {
  skipping = SleepStates { ..states, suspend: SleepState { power: 3900, round_trip: 1200 } }
  expect skipping.depth_for(307) == :doze and skipping.depth_for(308) == :hibernate
}
