import test_tabs
import ../helpers {
  chore_rows, open_day, open_example, path, position, slack_slider, style_percent, text_of, timers,
}
import ../rules/chores { Chore }
import ../rules/day { Day }
import ../rules/samples { small_day }

with test_tabs

test "the costliest chore is offered first, with a chart of what its slack is worth" {
  tab = open_day(small_day.with_slack(1, 0))
  expect tab.value("Chore to loosen") == "Clock"
  expect text_of(tab, "#loosener figcaption") == "Timer wakeups fall from 4 to 3"
  expect path(tab, "#loosener .line") == "M0 0.0H1.0V25.0H100"
  expect text_of(tab, ".marker") == "4"

  tab.click("5 min saves 1")
  expect text_of(tab, ".marker") == "3" and tab.value(slack_slider) == "5"
  expect text_of(tab, ".offers") == "Letting it start any later saves no wakeups."
  expect chore_rows(tab)[0] == "Clock, 8 h, 5 min, 3, 2, 1, 0"
}

test "the slider keeps its chore when another becomes the costliest, and the clock keeps its place" {
  tab = open_example("Three timers")
  tab.type("Time of day", "36600")
  expect position(tab) == "10:10 Wakeup 15 of 32"
  tab.type(slack_slider, "59")
  expect tab.value("Chore to loosen") == "Battery gauge"
  tab.type(slack_slider, "10")
  expect position(tab) == "10:10 Wakeup 15 of 32"
}

test "the chore that forces a wakeup can be loosened from its card" {
  tab = open_day()
  tab.type("Time of day", "7200")
  tab.click("Loosen Mail…")
  expect tab.value("Chore to loosen") == "Mail" and tab.is_focused(slack_slider)
  tab.click("Loosen Sync")
  expect tab.value(slack_slider) == "120" and tab.attribute(slack_slider, "max") == "1439"
}

test "a chore that's due every minute has no slack to give" {
  tab = open_day(Day {
    ..small_day,
    spells: [],
    chores: [Chore { name: "Tick", period: 1, slack: 0 }],
  })

  expect text_of(tab, "#loosener figcaption") == "1,440 timer wakeups, however late it may be"
}

// With 20 minutes, the gauge shares one wakeup in every four with the logs.
test "the marker sits on the chart at the present slack" {
  tab = open_example("Three timers")
  tab.type(slack_slider, "30")
  expect timers(tab) == "24"
  expect style_percent(tab, ".marker", "left") == "50.8"
    and style_percent(tab, ".marker", "top") == "25.0"
}

test "the next gain and the greatest are offered, and each saves what it says" {
  tab = open_example("A commuter's day")
  expect timers(tab) == "204"
  expect text_of(tab, ".offers button") == "3 min saves 22 | 11 min saves 89"
  tab.click("3 min saves 22")
  expect timers(tab) == "182"
  tab.click("11 min saves 67")
  expect timers(tab) == "115"
}
