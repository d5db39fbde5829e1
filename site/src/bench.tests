import json
import test_tabs { css }
import ./helpers {
  choose_example, figures, older_day, open_day, open_example, slack_slider, text_of, timers,
}
import ./rules/samples { small_day }

with test_tabs

test "a saved day is there after a reload, with its figures" {
  tab = open_day()
  expect figures(tab) == "3 | 1 | 23.9 J | 150.7 days"
  choose_example(tab, "Three timers")
  tab.click("Replace it")
  tab.reload()
  expect timers(tab) == "32"
}

test "a day is saved under the field names that it has always had" {
  expect json.encode(json.decode<Day>(older_day)).replace(`,"between_pages":"automatic"`, "")
    == older_day.trim()
}

test "Undo brings back the day that an example replaced, even if it's chosen twice" {
  tab = open_day()
  expect tab.is_disabled("Undo")
  choose_example(tab, "Three timers")
  tab.click("Replace it")
  choose_example(tab, "Three timers")
  tab.click("Undo")
  expect timers(tab) == "3" and tab.is_disabled("Undo")
  tab.click("Redo")
  expect timers(tab) == "32" and tab.is_disabled("Redo")
}

test "the page goes on working when the browser's storage is full" {
  tab = open_day()
  tab.set_storage_full(true)
  choose_example(tab, "Three timers")
  tab.click("Replace it")
  expect timers(tab) == "32"

  // The next edit builds on that, and not on the older day that's still stored.
  tab.type(slack_slider, "30")
  expect timers(tab) == "24"
  tab.click("Undo")
  expect timers(tab) == "32"
}

test "a stored day that breaks a rule isn't planned, and the first example is shown instead" {
  tab = open_day()
  tab.store(:local, "day", json.encode(small_day).replace(`"slack":10`, `"slack":480`))
  tab.reload()
  expect timers(tab) == "204"
  expect text_of(tab, ".alert").contains("can't be read, so it isn't the one shown")

  // It's still there to be mended after the next edit.
  tab.click("Add page turns")
  expect tab.count(css(".alert")) == 0
  expect (tab.stored(:local, "day.unread") else "").contains(`"slack":480`)
}

test "a tab that's open when the stored day is damaged goes on with its own" {
  tab = open_day()
  tab.store(:local, "day", "damaged")
  expect text_of(tab, ".alert").contains("can't be read, so it isn't the one shown")
  tab.type(slack_slider, "0")
  expect tab.stored(:local, "day") == json.encode(small_day.with_slack(1, 0))
}

test "a whole slide is one step to undo, but another chore's is a step of its own" {
  tab = open_day()
  for slack in ["7", "3", "0"] { tab.type(slack_slider, slack) }
  tab.click("Choose Log")
  tab.type(slack_slider, "5")
  expect timers(tab) == "5"
  tab.click("Undo")
  expect timers(tab) == "4"
  tab.click("Undo")
  expect timers(tab) == "3" and tab.is_disabled("Undo")

  tab.type(slack_slider, "5")
  tab.click("Undo")
  expect tab.value(slack_slider) == "60"
}

test "a slide that ends where it began leaves Undo and Redo as they were" {
  tab = open_day()
  tab.click("Add page turns")
  tab.click("Undo")
  for slack in ["7", "10"] { tab.type(slack_slider, slack) }
  expect tab.is_disabled("Undo") and tab.is_enabled("Redo")
}

test "each offer that's taken is a change of its own" {
  tab = open_example("A commuter's day")
  tab.click("3 min saves 22")
  tab.click("11 min saves 67")
  expect tab.texts(css(".shift"))[0] == "−67"
  tab.click("Undo")
  expect timers(tab) == "182"
}
