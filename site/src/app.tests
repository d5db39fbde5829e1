import json
import test_tabs { css, role }
import ./helpers { click_here, each_figure, open_day, open_example, position, text_of, timers }
import ./rules/chores { Chore }
import ./rules/reading { Sitting }
import ./rules/samples { small_day, with_page_sleep }
import ./rules/setup { Setup }

with test_tabs

// Every 3 hours, the gauge forces three wakeups and the logs force one. The logs' other run and the
// sync join those. Left unshared, that's 24 + 16 + 8 wakeups.
test "an example's figures are shown beside those without sharing" {
  tab = open_example("Three timers")
  expect each_figure(tab)[..2] == ["32", "8"]
  expect tab.texts(css(".unshared"))[..2] == ["48 if none ran late", "8 if none ran late"]
}

// Unshared, the small day has 9 wakeups for 1.8 J and 2 radio starts for 10 J. Its chores and pages
// take 2.4 J. Six hibernations, two suspends and two dozes take 8.4 J to enter and 9.414 J to stay
// in.
test "the energy and battery life without sharing" {
  expect open_day().texts(css(".unshared"))[2..]
    == ["32.0 J if none ran late", "112.5 days if none ran late"]
}

test "the page fits a phone, even with a long name" {
  long = Chore { name: "W".repeat(120), period: 60, slack: 5, needs_radio: true }
  tab = open_day(Setup { ..small_day, chores: [long] })
  tab.resize(360, 740)
  expect not tab.overflows_horizontally(css("html"))
  tab.click("Edit costs")
  expect not tab.overflows_horizontally(css("dialog"))
}

test "clicking and typing at random never breaks the page" {
  set_time_limit(120s)
  tab = open_day()
  tab.run_random_steps(100)
}

// One chore needs a wakeup each minute. Every third page turn is on a minute, and takes one over.
test "the most chores and page turns that a day can have" {
  set_time_limit(120s)
  chores = List.filled_by(16, i => Chore { name: "Chore {i}", period: 1 + i, slack: i / 2 })
  sittings = List.filled_by(4, i => Sitting { start: i * 12_000, pages: 500, pace: 20 })
  tab = open_day(Setup { ..small_day, chores, sittings })
  expect timers(tab) == "{1440 - 4 * 167}"
  tab.type("Time of day", "86400")
  expect position(tab).ends_with("Wakeup 2772 of 2772")
}

// Each spell has 20 s between its two pages, and some of those are split by a timer.
test "the most spells that can have a gap between pages" {
  set_time_limit(120s)
  chores = List.filled_by(16, i => Chore { name: "Chore {i}", period: 1 + i, slack: i / 2 })
  sittings = List.filled_by(1000, i => Sitting { start: i * 85, pages: 2, pace: 20 })
  var day = Setup { ..small_day, chores, sittings }

  // Doze pays in any gap, so only the setting leaves the device idle.
  day.hardware.sleep.doze.round_trip = 0
  tab = open_day(with_page_sleep(day, :idle))
  expect text_of(tab, "#bill .depth-idle") == "Idle 5 h 33 min 20 s"
}

test "a stray click beside a form keeps what was typed, and Escape still cancels it" {
  tab = open_day()
  for (button, field) in [("Add a chore", "Name"), ("Edit costs", "A wakeup (mJ)")] {
    tab.click(button)
    tab.type(field, "777")
    tab.point_at(css("dialog"), -100.0, 5.0)
    click_here(tab)
    expect tab.count(css("dialog")) == 1 and tab.value(field) == "777"
    tab.press("escape")
    expect tab.count(css("dialog")) == 0 and tab.is_disabled("Undo")
  }
}

test "a whole-number field says what it wants, and keeps what was typed" {
  (opener, field, name, range) = each(
    ("Edit Log", "Every (minutes)", "Every", "1 to 1,440"),
    ("Edit Log", "May be late (minutes)", "May be late", "0 to 1,439"),
    ("Edit Log", "Energy a run (mJ)", "Energy a run", "0 to 1,000,000"),
    ("Edit Log", "Most slack (minutes)", "Most slack", "0 to 1,439"),
    ("Edit costs", "A wakeup (mJ)", "A wakeup", "0 to 1,000,000"),
    ("Edit costs", "A radio start (mJ)", "A radio start", "0 to 1,000,000"),
    ("Edit costs", "Drawing a page (mJ)", "Drawing a page", "0 to 1,000,000"),
    ("Edit costs", "Battery (mWh)", "Battery", "1 to 1,000,000"),
    ("Edit costs", "Doze power", "Doze power", "0 to 10,000,000"),
    ("Edit costs", "Doze round trip", "Doze round trip", "0 to 1,000,000"),
    ("", "Pages", "Pages", "1 to 500"),
    ("", "Pace (s)", "Pace", "1 to 3,600"),
  )

  tab = open_day()
  if opener != "" { tab.click(opener) }
  for typed in ["0.5", "-1", "ten"] {
    tab.type(field, typed)
    expect tab.count(role(:alert)) == 0
    tab.click(if opener == "" { "Add page turns" } else { "Save" })
    expect tab.texts(role(:alert)) == ["“{name}” takes a whole number from {range}."]
    expect tab.value(field) == typed
  }

  expect tab.stored(:local, "day") == json.encode(small_day)
}
