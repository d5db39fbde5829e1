import test_tabs { css }
import ../helpers { chore_rows, open_day, open_example, style_percent }
import ../rules/samples { late_day }

with test_tabs

test "the chores are ranked by the wakeups that they force" {
  expect chore_rows(open_day()) == [
    "Clock, 8 h, 10 min, 3, 2, 1, 0",
    "Mail, 24 h, 0 min, 1, 1, 1, 1",
    "Log, 24 h, 1 h, 1, 0, 0, 0",
    "Sync, 24 h, 2 h, 1, 0, 0, 0",
  ]
}

test "one chore can force a wakeup while another starts the radio at it" {
  expect chore_rows(open_day(late_day)) == [
    "Backup, 24 h, 5 min, 1, 1, 0, 0",
    "Index, 24 h, 1 h, 1, 0, 0, 0",
    "Sync, 24 h, 32 min, 1, 0, 0, 1",
  ]
}

test "a period is sorted as a length, and not as text" {
  tab = open_example("A commuter's day")
  tab.click(css("th button", text: "Every"))
  periods = chore_rows(tab).map(row => row.split(',').list()[1].trim())
  expect periods == ["12 min", "15 min", "20 min", "30 min", "45 min", "1 h", "1 h", "3 h", "24 h"]
}

test "a blank day says that it has no chores" {
  expect open_example("A blank day").is_visible("There are no chores yet.")
}

test "each bar is in proportion to the costliest chore's" {
  tab = open_day()
  bars = [1, 2, 3].map(
    row => style_percent(tab, "#chores tbody tr:nth-child({row}) .track span", "width")
  )
  expect bars == ["100.0", "50.0", "0.0"]
}
