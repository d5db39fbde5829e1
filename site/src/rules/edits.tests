import ./samples { small_day }

test "page turns may run to the last second of the day, and no further" {
  expect with_spell(small_day, 86_339, 2, 60).spells[1].last_turn() == 86_399
  expect with_spell(small_day, 86_340, 2, 60) fails Refusal.past_midnight
}

test "a day takes 2,000 page turns, and no more" {
  var full = small_day
  for start in [0, 1000, 2000] { full = with_spell(full, start, 500, 1) }
  full = with_spell(full, 3000, 497, 1)
  expect with_spell(full, 5000, 1, 1) fails Refusal.too_many_pages
}

expect with_spell(small_day, 32_730, 2, 30) fails Refusal.already_turned

type Minute = Int where 0 <= it < 1440

test "a page turn never adds a timer wakeup" (at: Minute) {
  more = with_spell(small_day, at * 60 + 1, 1, 1)
  expect more.plan().timer_count() <= small_day.plan().timer_count()
}

test "a day takes 16 chores, and they can still be edited then" {
  var full = small_day
  for n in 5..=16 {
    full = with_chore(full, Chore { name: "Chore {n}", period: 60, slack: 0 }, none)
  }

  extra = Chore { name: "Extra", period: 60, slack: 0 }
  expect with_chore(full, extra, none) fails Refusal.too_many_chores
  expect with_chore(full, extra, "Clock").chores[1] == extra
}

test "a chore from a file can be edited, though another's name differs only in case" {
  var twins = small_day
  twins.chores[3].name = "clock"
  changed = Chore { ..twins.chores[3], work: 3 }
  expect with_chore(twins, changed, "clock").chores[3] == changed
  expect with_chore(twins, Chore { ..changed, name: "Clock" }, "clock") fails Refusal.name_taken
}
