import test_tabs { css }
import ../helpers {
  choose_example, chore_rows, open_day, open_example, path, position, slack_slider, style_percent,
  text_of, timers,
}
import ../rules/chores { Chore }
import ../rules/samples { small_day }
import ../rules/setup { Setup }

with test_tabs

test "the costliest chore is offered first, with a chart of what its slack is worth" {
  tab = open_day(small_day.with_slack(1, 0))
  expect tab.value("Chore to loosen") == "Clock"
  expect text_of(tab, "#loosener figcaption") == "Timer wakeups fall from 4 to 3"
  expect path(tab, "#loosener .line") == "M0 0.0H1.0V25.0H100"
  expect text_of(tab, ".marker") == "4"

  tab.click("5 min saves 1")
  expect text_of(tab, ".marker") == "3" and tab.value(slack_slider) == "5"
  expect text_of(tab, ".advice") == "Letting it start any later saves no wakeups."
  expect chore_rows(tab)[0] == "Clock, 8 h, 5 min, 3, 2, 1, 0"
}

// The extra wakeup at 09:00 costs 200 mJ. The five minutes from there to the first page turn are
// spent in suspend, for 660 mJ, where they were 30 mJ of a longer hibernation.
test "the figures say how the last change moved them" {
  tab = open_day()
  expect tab.count(css(".shift")) == 0
  tab.type(slack_slider, "0")
  expect text_of(tab, ".shift.danger") == "+1 | +830 mJ | −5.1"
  tab.click("Undo")
  expect text_of(tab, ".shift.success") == "−1 | −830 mJ | +5.1"
}

test "a whole slide is one step to undo, but another chore's is a step of its own" {
  tab = open_day()
  for slack in ["7", "3", "0"] { tab.type(slack_slider, slack) }
  tab.click("Choose Log")
  tab.type(slack_slider, "5")
  expect timers(tab) == "5"
  tab.click("Undo")
  expect timers(tab) == "4"
  tab.click("Undo")
  expect timers(tab) == "3" and tab.is_disabled("Undo")

  tab.type(slack_slider, "5")
  tab.click("Undo")
  expect tab.value(slack_slider) == "60"
}

test "the slider keeps its chore when another becomes the costliest, and the clock keeps its place" {
  tab = open_example("Three timers")
  tab.type("Time of day", "36600")
  expect position(tab) == "10:10 Wakeup 15 of 32"
  tab.type(slack_slider, "59")
  expect tab.value("Chore to loosen") == "Battery gauge"
  tab.type(slack_slider, "10")
  expect position(tab) == "10:10 Wakeup 15 of 32"
}

test "the chore that forces a wakeup can be loosened from its card" {
  tab = open_day()
  tab.type("Time of day", "7200")
  tab.click("Loosen Mail…")
  expect tab.value("Chore to loosen") == "Mail" and tab.is_focused(slack_slider)
  tab.click("Loosen Sync")
  expect tab.value(slack_slider) == "120" and tab.attribute(slack_slider, "max") == "1439"
}

test "a chore that's due every minute has no slack to give" {
  tab = open_day(Setup {
    ..small_day,
    sittings: [],
    chores: [Chore { name: "Tick", period: 1, slack: 0 }],
  })

  expect text_of(tab, "#loosener figcaption") == "1,440 timer wakeups, however late it may be"
}

// With 20 minutes, the gauge shares one wakeup in every four with the logs.
test "the marker sits on the chart at the present slack" {
  tab = open_example("Three timers")
  tab.type(slack_slider, "30")
  expect timers(tab) == "24"
  expect style_percent(tab, ".marker", "left") == "50.8"
    and style_percent(tab, ".marker", "top") == "25.0"
}

test "the next gain and the greatest are offered, and each saves what it says" {
  tab = open_example("A commuter's day")
  expect timers(tab) == "204"
  expect text_of(tab, ".advice button") == "3 min saves 22 | 11 min saves 89"
  tab.click("3 min saves 22")
  expect timers(tab) == "182"
  tab.click("11 min saves 67")
  expect timers(tab) == "115"
}

test "a radio start that's added is counted against the change, but another day isn't compared" {
  tab = open_day()
  tab.click("Choose Sync")
  tab.type(slack_slider, "10")
  expect text_of(tab, ".shift.danger").starts_with("+1 | +5.00 J")
  choose_example(tab, "Three timers")
  tab.click("Replace it")
  expect tab.count(css(".shift")) == 0
}

test "each offer that's taken is a change of its own" {
  tab = open_example("A commuter's day")
  tab.click("3 min saves 22")
  tab.click("11 min saves 67")
  expect tab.texts(css(".shift"))[0] == "−67"
  tab.click("Undo")
  expect timers(tab) == "182"
}

test "a slide that ends where it began leaves Undo and Redo as they were" {
  tab = open_day()
  tab.click("Add page turns")
  tab.click("Undo")
  for slack in ["7", "10"] { tab.type(slack_slider, slack) }
  expect tab.is_disabled("Undo") and tab.is_enabled("Redo")
}
