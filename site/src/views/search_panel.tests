import json
import test_tabs { becomes_true, css, open_tab, role, wait }
import ../helpers {
  commuter_figures, figures, older_day, open_day, outdated_status, position, propose, search_rows,
  search_status, set_page_sleep, slack_slider, suggest, text_of,
}
import ../rules/chores { Chore }
import ../rules/examples { Example }
import ../rules/reading { Spell }
import ../rules/samples { between, day_of, hourly }

with test_tabs

test "the commuter's suggestions are listed, and applying one is one step to undo" {
  tab = open_tab("/")
  suggest(tab)
  expect search_rows(tab) == [
    "Battery gauge, Slack 2 min → 8 min, 68.9 J, 137, 39, 542.0 J, 36.9 days",
    "Fetch deliveries, Slack 5 min → 22 min, 52.4 J, 181, 32, 558.5 J, 35.8 days",
    "Battery gauge, First due 00:04 → 00:11, 44.7 J, 161, 39, 566.2 J, 35.3 days",
    "Sync progress, Slack 25 min → 30 min, 28.0 J, 204, 32, 582.9 J, 34.3 days",
    "Panel temperature, First due 00:07 → 00:06, 22.6 J, 182, 39, 588.3 J, 34.0 days",
    "Panel temperature, Slack 8 min → 11 min, 22.6 J, 182, 39, 588.3 J, 34.0 days",
    "Fetch deliveries, First due 00:20 → 00:12, 20.6 J, 181, 40, 590.3 J, 33.8 days",
  ]
  expect figures(tab) == commuter_figures and tab.is_disabled("Undo")

  tab.click("Apply to Sync progress: Slack 25 min → 30 min")
  expect figures(tab) == "204 | 32 | 582.9 J | 34.3 days" and search_rows(tab).is_empty()
  expect search_status(tab) == "Applied. The battery life is now 34.3 days."
  tab.click("Undo")
  expect figures(tab) == commuter_figures and tab.is_disabled("Undo") and search_status(tab) == ""
}

test "an empty list says that nothing helps enough, if there are limits" {
  tab = open_day(day_of([
    Chore { ..hourly("A", 30), due_range: each(between(10, 1439), between(60, 70)) },
  ]))
  suggest(tab)
  expect search_status(tab)
    == "Nothing helps enough. No allowed change saves more than 1.50 J, which is what entering and leaving Hibernate costs."
}

test "an older day has no limits, and a limit binds the search but not the slider" {
  tab = open_tab("/")
  tab.store(:local, "day", older_day)
  tab.reload()
  expect figures(tab) == commuter_figures and search_status(tab).starts_with("No limits are set")
  suggest(tab)
  expect search_status(tab).starts_with("No limits are set") and search_rows(tab).is_empty()

  tab.click("Edit Fetch deliveries")
  tab.type("May be late (minutes)", "8")
  tab.type("Most slack (minutes)", "8")
  tab.click("Save")
  expect figures(tab).contains("615.7 J")
  suggest(tab)
  expect search_rows(tab).size == 1
    and search_rows(tab)[0].starts_with("Fetch deliveries, Slack 8 min → 7 min, 5.58 J, ")
  tab.type(slack_slider, "59")
  expect text_of(tab, "#loosener .setting b") == "May be 59 min late"
}

test "a search shows its progress, leaves the page usable, and can be stopped" {
  tab = open_tab("/")
  tab.click("Suggest changes")
  expect becomes_true(1s, () => text_of(tab, ".searching small").ends_with(" of 685"))
  tried = tab.attribute(css("progress"), "value")
  tab.click("Next wakeup")
  wait(30ms)
  expect position(tab) == "07:25 Wakeup 68 of 278"
    and tab.attribute(css("progress"), "value") != tried
  tab.click("Stop")
  wait(10s)
  expect search_status(tab) == "The search was stopped." and search_rows(tab).is_empty()
  suggest(tab)
  expect search_rows(tab).size == 7
}

test "a change to the day ends a search, and takes away its results" {
  tab = open_tab("/")
  if each(true, false) { suggest(tab) } else { tab.click("Suggest changes") }
  if each(true, false) {
    tab.click("Add page turns")
  } else {
    tab.store(:local, "day", json.encode(Example.untuned.day()))
  }

  wait(10s)
  expect search_status(tab) == outdated_status and search_rows(tab).is_empty()
}

// Each of these can join the next, or move to another's time.
test "the longest list that a day can have is all there, on two pages" {
  chores = List.filled_by(16, i => Chore {
    name: "Chore {i}",
    period: 1440,
    slack: 0,
    first_due: 600 + i * 15,
    most_slack: 15,
    due_range: between(840, 840),
  })

  var day = day_of(chores)
  day.spells.push(Spell { start: 840 * 60, pages: 1, pace: 1 })
  tab = open_day(day)
  suggest(tab)
  expect search_status(tab).starts_with("32 suggestions.") and search_rows(tab).size == 25
  tab.click("Next page")
  expect search_rows(tab).size == 7
  tab.click("Apply to Chore 15: Slack 0 min → 15 min")
  expect tab.stored(:local, "day") == json.encode(day.with_slack(15, 15))
}

// The day takes 610.8865 J at first, and then 541.9625, 480.8425 and 475.2065.
const commuter_steps: List<Text> = [
  "1. Battery gauge, Slack 2 min → 8 min, 68.9 J, 137, 39, 542.0 J, 36.9 days",
  "2. Fetch deliveries, Slack 5 min → 28 min, 61.1 J, 114, 32, 480.8 J, 41.6 days",
  "3. Battery gauge, First due 00:04 → 00:06, 5.64 J, 114, 32, 475.2 J, 42.0 days",
]

test "a proposal changes nothing until it's applied, and one Undo takes back all its steps" {
  set_time_limit(120s)
  (days, count, verdict, after) = each(
    ("40", 2, "is reached in 2 steps, at 41.6 days.", "114 | 32 | 480.8 J | 41.6 days"),
    ("42", 3, "is reached in 3 steps, at 42.0 days.", "114 | 32 | 475.2 J | 42.0 days"),
    (
      "45",
      3,
      "is missed after 3 steps, at 42.0 days. From there no single change helps enough, but it may still be possible with several at once, or with wider limits.",
      "114 | 32 | 475.2 J | 42.0 days",
    ),
  )

  tab = open_tab("/")
  propose(tab, days)
  expect search_status(tab) == "The target of {days} days {verdict}"
  expect search_rows(tab) == commuter_steps[..count] and tab.count(css("#search tbody button")) == 0
  expect figures(tab) == commuter_figures and tab.stored(:local, "day") is none

  tab.click("Apply the proposal")
  expect figures(tab) == after and not tab.is_visible("Apply the proposal")
  tab.click("Undo")
  expect figures(tab) == commuter_figures and tab.is_disabled("Undo")
}

test "a proposal can be discarded, and a target that's met has nothing to apply" {
  set_time_limit(120s)
  tab = open_tab("/")
  propose(tab, "40")
  tab.click("Discard")
  expect search_rows(tab).is_empty()
    and figures(tab) == commuter_figures
    and tab.is_disabled("Undo")
  propose(tab, "30")
  expect search_status(tab)
    == "The target of 30 days is already met, at 32.7 days. There's nothing to apply."
  expect not tab.is_visible("Apply the proposal")
}

// Idling between pages adds 85.585 J to each of the days in `commuter_steps`.
test "a proposal follows the sleep between pages, and leaves it as it was" {
  set_time_limit(120s)
  tab = open_tab("/")
  set_page_sleep(tab, "Idle")
  propose(tab, "40")
  expect search_status(tab)
    .starts_with("The target of 40 days is missed after 3 steps, at 35.6 days.")

  propose(tab, "35")
  expect search_status(tab) == "The target of 35 days is reached in 2 steps, at 35.3 days."
  expect search_rows(tab) == [
    "1. Battery gauge, Slack 2 min → 8 min, 68.9 J, 137, 39, 627.5 J, 31.8 days",
    "2. Fetch deliveries, Slack 5 min → 28 min, 61.1 J, 114, 32, 566.4 J, 35.3 days",
  ]
  tab.click("Apply the proposal")
  expect figures(tab) == "114 | 32 | 566.4 J | 35.3 days"
  tab.click("Edit costs")
  expect tab.value("Sleep between pages") == "idle"
}

// 78.06 J a day gives 255.96 days.
test "a miss says if it only rounds to the target, or if there are no limits" {
  tab = open_day(day_of([Chore { ..hourly("A", 30), most_slack: 0 }]))
  propose(tab, "256")
  expect search_status(tab)
    .starts_with("The target of 256 days is missed, at just under 256.0 days.")
  expect not tab.is_visible("Apply the proposal")
  tab.store(:local, "day", older_day)
  propose(tab, "10000")
  expect search_status(tab).starts_with("The target of 10,000 days is missed. No limits are set")
}

test "a target has to be from 1 to 10,000 whole days" {
  tab = open_tab("/")
  for typed in ["", "0", "0.5", "10001"] {
    propose(tab, typed)
    expect tab.texts(role(:alert)) == ["“Target life” takes a whole number from 1 to 10,000."]
    expect search_status(tab) == ""
  }

  propose(tab, "1")
  expect tab.count(role(:alert)) == 0
    and search_status(tab).starts_with("The target of 1 day is already met")
}

test "a proposal can be stopped between its steps, or replaced by another search" {
  set_time_limit(120s)
  tab = open_tab("/")
  tab.type("Target life (days)", "45")
  tab.click("Propose steps")
  expect becomes_true(1m, () => search_status(tab) == "Searching for step 2, from 36.9 days…")
  is_stopped = each(true, false)
  tab.click(if is_stopped { "Stop" } else { "Suggest changes" })
  wait(1m)
  expect search_rows(tab).size == if is_stopped { 0 } else { 7 }
  expect not tab.is_visible("Apply the proposal") and figures(tab) == commuter_figures
}

test "the search is one press away on a phone, and its results fit" {
  day = day_of([hourly("A", 30), Chore { ..hourly("W".repeat(120), 0), most_slack: 45 }])
  tab = open_day(day)
  tab.resize(360, 740)
  expect tab.bounding_box(role(:button, "Find more battery life")).y < 300.0
  tab.click(each(role(:button, "Find more battery life"), Text("Search by energy")))
  expect becomes_true(2s, () => 0.0 <= tab.bounding_box(css("#search")).y < 50.0)
  suggest(tab)
  expect search_rows(tab).size == 1 and not tab.overflows_horizontally(css("html"))
  propose(tab, "200")
  expect search_rows(tab).size == 1 and not tab.overflows_horizontally(css("html"))
  tab.click("Set the limits of A")
  expect not tab.overflows_horizontally(css("dialog"))
}

test "on a phone, applying the last suggestion shows what it did, with a way back" {
  set_time_limit(120s)
  tab = open_tab("/")
  tab.resize(360, 740)
  suggest(tab)
  tab.click("Apply to Fetch deliveries: First due 00:20 → 00:12")
  expect figures(tab) == "181 | 40 | 590.3 J | 33.8 days"
  expect becomes_true(2s, () => 0.0 <= tab.bounding_box(css("#search > [role=status]")).y < 700.0)
  tab.click("Take it back")
  expect figures(tab) == commuter_figures and not tab.is_visible("Take it back")
}

test "until there's a search, the panel says what will appear in it" {
  tab = open_tab("/")
  expect text_of(tab, "#search .empty")
    .starts_with("Suggestions or proposed steps will appear here")
  tab.click("Suggest changes")
  expect tab.count(css("#search .empty")) == 0
}
