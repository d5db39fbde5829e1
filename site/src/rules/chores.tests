fn windows_in_minutes(chores: [Chore]) -> List<(Int, Int, Int)> {
  occurrences(chores).map(it => (Int(it.chore), it.due / 60, it.deadline / 60))
}

test "a chore recurs until midnight, and its last window may run past it" {
  sync = Chore { name: "Sync", period: 600, slack: 300, first_due: 60 }
  expect windows_in_minutes([sync]) == [(0, 60, 360), (0, 660, 960), (0, 1260, 1560)]
}

test "midnight belongs to the day that it begins" {
  expect windows_in_minutes([Chore { name: "Log", period: 720, slack: 0 }])
    == [(0, 0, 0), (0, 720, 720)]
}

test "of two equal deadlines, the tighter window comes first" {
  loose = Chore { name: "Loose", period: 1440, slack: 30 }
  tight = Chore { name: "Tight", period: 1440, slack: 5, first_due: 25 }
  early = Chore { name: "Early", period: 1440, slack: 1, first_due: 10 }
  expect windows_in_minutes([loose, tight, early]) == [(2, 10, 11), (1, 25, 30), (0, 0, 30)]
}

expect occurrences([]).is_empty()
