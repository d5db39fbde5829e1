import test_tabs { css, open_tab }
import ./helpers {
  choose_example, choose_file, commuter_figures, figures, open_day, slack_slider, stored_day,
  text_of, timers,
}
import ./rules/samples { hourly_day, late_day, small_day }

with test_tabs

test "a day that's saved to a file opens again" {
  tab = open_day()
  tab.click("Save this day to a file")
  text = tab.downloads()[0].text()
  choose_example(tab, "A blank day")
  tab.click("Replace it")
  choose_file(tab, text)
  expect figures(tab) == "3 | 1 | 23.9 J | 150.7 days"
}

test "a file that breaks a rule is refused, and changes nothing" {
  good = json.encode(small_day)
  for (right, wrong) in [
    ("\{", "<"),
    (`"slack":10`, `"slack":480`),
    (`"period":480`, `"period":0`),
    (`"slack":10`, `"slack":10,"most_slack":480`),
    (`"slack":10`, `"slack":10,"due_range":{"earliest":30,"latest":10}`),
    (`"slack":10`, `"slack":10,"due_range":{"earliest":30}`),
    (`"Mail"`, `"Sync"`),
    (`"start":32700`, `"start":86399`),
    (`"power":100,`, `"power":1000,`),
    (`"automatic"`, `"hibernate"`),
  ] {
    tab = open_day(Example.blank.day())
    choose_file(tab, good.replace(right, wrong))
    expect text_of(tab, ".toast").contains("“mine.json” isn't a day")
    expect timers(tab) == "0"
    tab.close()
  }
}

test "a file can have 1,000,000 bytes, and no more" {
  tab = open_tab("/")
  choose_file(tab, json.encode(hourly_day).pad_end(1_000_001))
  expect tab.is_visible("“mine.json” isn't a day that this page saved.")
  expect figures(tab) == commuter_figures
  choose_file(tab, json.encode(hourly_day).pad_end(1_000_000))
  expect figures(tab) == "24 | 0 | 76.6 J | 261.0 days"
}

test "a download doesn't count as a copy, until it's opened" {
  tab = open_tab("/")
  tab.click("Edit Fetch deliveries")
  tab.type("Energy a run (mJ)", "700")
  tab.click("Save")
  tab.click("Save this day to a file")
  text = tab.downloads()[0].text()
  choose_example(tab, "Three timers")
  expect tab.is_visible("Replace it")
  tab.click("Cancel")
  expect figures(tab) == "204 | 39 | 613.3 J | 32.6 days"

  tab.reload()
  choose_example(tab, "A commuter's day")
  tab.click("Replace it")
  choose_file(tab, text)
  expect figures(tab) == "204 | 39 | 613.3 J | 32.6 days"
  choose_example(tab, "Three timers")
  expect timers(tab) == "32"
}

type Origin = example | opened_file | saved_file | edited_file | edited_example | other_tab

test "a day is replaced without asking just when an example or an opened file still has it" {
  (origin, opens_file) = (each(Origin.all), each(false, true))
  tab = open_tab("/")
  if origin is :opened_file | :edited_file { choose_file(tab, json.encode(small_day)) }
  if origin is :saved_file | :edited_file | :edited_example { tab.click("Add page turns") }
  if origin is :saved_file { tab.click("Save this day to a file") }
  if origin is :other_tab {
    tab.store(:local, "day", json.encode(small_day), is_heard: false)
  }

  before = tab.stored(:local, "day")
  if opens_file {
    choose_file(tab, json.encode(late_day))
  } else {
    choose_example(tab, "A blank day")
  }

  is_only_copy = origin is :saved_file | :edited_file | :edited_example | :other_tab
  expect tab.is_visible("Replace it") == is_only_copy
  if is_only_copy { tab.click("Cancel") }
  expect (tab.stored(:local, "day") == before) == is_only_copy
}

type Errand =
  | change_slack
  | download
  | example
  | file(is_late: Bool)
  | undo
  | reload
  | change_elsewhere

type Errands = List<(Errand, Bool)> where it.size <= 8

// Each errand comes with the answer to give if the page asks.
test "whatever came before, only an example or the file last opened is replaced unasked" (
  errands: Errands,
) {
  set_time_limit(5m)
  tab = open_day()
  var last_file: Day? = none
  for (errand, agrees) in errands + [(:example, false)] {
    had = stored_day(tab)
    var wanted: Day? = none
    match errand {
      :change_slack => tab.type(slack_slider, if agrees { "0" } else { "1" })
      :download => tab.click("Save this day to a file")
      :example => {
        wanted = Example.three_timers.day()
        choose_example(tab, "Three timers")
      }
      :file(is_late) => {
        wanted = if is_late { late_day } else { small_day }
        choose_file(tab, json.encode(wanted))
      }
      :undo => if tab.is_enabled("Undo") { tab.click("Undo") }
      :reload => {
        tab.reload()
        last_file = none
      }
      :change_elsewhere =>
        tab.store(:local, "day", json.encode(small_day.with_slack(0, 1)), is_heard: agrees)
    }

    next = wanted else continue
    is_safe = had == next or last_file == had or Example.all.any(it => it.day() == had)
    expect tab.is_visible("Replace it") == not is_safe
    if not is_safe {
      tab.click(if agrees { "Replace it" } else { "Cancel" })
    }

    expect stored_day(tab) == if is_safe or agrees { next } else { had }
    if errand is :file(_) and (is_safe or agrees) { last_file = next }
  }
}
