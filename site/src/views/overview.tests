import test_tabs
import ../helpers { open_day, open_example, path, position, style_percent }
import ../rules/samples { late_day }

with test_tabs

test "the overview marks each wakeup, radio start and gap" {
  tab = open_example("Three timers")
  expect path(tab, ".ticks.timers").starts_with("M600 2V20M2700 2V20M4200 2V20M7800 2V20M11400 ")
  expect path(tab, ".ticks.radio").starts_with("M7800 23V29M18600 ")
  expect path(tab, ".ticks.turns") == ""
  expect path(tab, ".band.depth-hibernate").starts_with("M0 32H600v10H0zM600 32H2700v10H600z")
}

// The timeline shows three hours, of which 72 minutes are before the present.
test "the overview shows where the present is, and which hours the timeline has" {
  tab = open_example("Three timers")
  tab.type("Time of day", "43800")
  expect position(tab) == "12:10 Wakeup 17 of 32"
  expect style_percent(tab, ".needle", "left") == "50.7"
  expect style_percent(tab, ".in-view", "left") == "45.7"
  expect style_percent(tab, ".in-view", "right") == "41.8"
}

test "the overview runs on to a wakeup after midnight" {
  tab = open_day(late_day.with_slack(0, 35))
  expect path(tab, ".ticks.turns") == "M85800 2V20" and path(tab, ".ticks.timers") == "M88200 2V20"
  expect path(tab, ".ticks.radio") == "M88200 23V29"
  tab.type("Time of day", "88200")
  expect position(tab) == "24:30 Wakeup 2 of 2"
  expect style_percent(tab, ".needle", "left") == "100.0"
}
