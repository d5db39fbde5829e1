import test_tabs { css, open_tab }
import ./helpers {
  commuter_figures, figures, open_day, position, propose, search_rows, search_status, text_of,
  timers,
}
import ./rules/chores { Chore }
import ./rules/day { Day }
import ./rules/reading { Spell }
import ./rules/samples { small_day, with_page_sleep }

with test_tabs

test "the page fits a phone, even with a long name" {
  long = Chore { name: "W".repeat(120), period: 60, slack: 5, needs_radio: true }
  tab = open_day(Day { ..small_day, chores: [long] })
  tab.resize(360, 740)
  expect not tab.overflows_horizontally(css("html"))
  tab.click("Edit costs")
  expect not tab.overflows_horizontally(css("dialog"))
}

test "clicking and typing at random never breaks the page" {
  set_time_limit(120s)
  tab = open_day()
  tab.run_random_steps(100)
}

// One chore needs a wakeup each minute. Every third page turn is on a minute, and takes one over.
test "the most chores and page turns that a day can have" {
  set_time_limit(120s)
  chores = List.filled_by(16, i => Chore { name: "Chore {i}", period: 1 + i, slack: i / 2 })
  spells = List.filled_by(4, i => Spell { start: i * 12_000, pages: 500, pace: 20 })
  tab = open_day(Day { ..small_day, chores, spells })
  expect timers(tab) == "{1440 - 4 * 167}"
  tab.type("Time of day", "86400")
  expect position(tab).ends_with("Wakeup 2772 of 2772")
}

// Each spell has 20 s between its two pages, and some of those are split by a timer.
test "the most spells that can have a gap between pages" {
  set_time_limit(120s)
  chores = List.filled_by(16, i => Chore { name: "Chore {i}", period: 1 + i, slack: i / 2 })
  spells = List.filled_by(1000, i => Spell { start: i * 85, pages: 2, pace: 20 })
  var day = Day { ..small_day, chores, spells }

  // Doze pays in any gap, so only the setting leaves the device idle.
  day.hardware.sleep.doze.round_trip = 0
  tab = open_day(with_page_sleep(day, :idle))
  expect text_of(tab, "#bill .depth-idle") == "Idle 5 h 33 min 20 s"
}

test "README.md's example gives the figures that it says" {
  set_time_limit(120s)
  tab = open_tab("/")
  expect figures(tab) == commuter_figures and position(tab) == "07:18 Wakeup 67 of 278"

  tab.click("Next wakeup")
  expect position(tab) == "07:25 Wakeup 68 of 278"
  expect text_of(tab, "#deadline p")
    .starts_with("Fetch deliveries was due at 07:20 and may be 5 min late.")
  expect text_of(tab, "#gather p").contains("The radio starts")
  expect text_of(tab, "#gather li") == "Fetch deliveries 5 min late | Flush logs on time"
  expect text_of(tab, "#sleep p").starts_with("It's 5 min until the next wakeup, and Suspend costs")

  tab.click("Loosen Fetch deliveries…")
  tab.click("10 min saves 23")
  expect figures(tab) == "181 | 39 | 586.5 J | 34.1 days" and position(tab).starts_with("07:30 ")

  propose(tab, "40")
  expect search_status(tab) == "The target of 40 days is reached in 2 steps, at 41.6 days."
  expect search_rows(tab) == [
    "1. Battery gauge, Slack 2 min → 8 min, 77.4 J, 114, 39, 509.1 J, 39.2 days",
    "2. Fetch deliveries, Slack 10 min → 28 min, 28.2 J, 114, 32, 480.8 J, 41.6 days",
  ]
  tab.click("Apply the proposal")
  expect figures(tab) == "114 | 32 | 480.8 J | 41.6 days"

  for _ in 0..2 { tab.click("Undo") }
  expect figures(tab) == commuter_figures
}
