// Tabs share one day, and none may lose what another has saved.
import json
import test_tabs { BrowserTab, css, open_tab, wait }
import ./helpers {
  choose_example, choose_file, chore_rows, commuter_figures, figures, form_problem, open_day,
  open_example, outdated_status, propose, search_rows, search_status, set_page_sleep, slack_slider,
  stored_day, suggest, text_of, timers,
}
import ./rules/chores { Chore, DueRange }
import ./rules/day { Day }
import ./rules/examples { Example }
import ./rules/reading { Spell }
import ./rules/samples { day_of, hourly, hourly_day, late_day, small_day }

with test_tabs

// What another tab does. Some of these move or remove the row that this tab goes on to change.
type Elsewhere =
  | drop_log
  | drop_clock
  | rename_clock
  | quicken_clock
  | read_earlier
  | stop_reading
  | cheapen_radio

fn Elsewhere.done_to(self, take day: Day) -> Day {
  match self {
    :drop_log => day.chores.retain(chore => chore.name != "Log")
    :drop_clock => day.chores.retain(chore => chore.name != "Clock")
    :rename_clock => day.chores[1].name = "clock"
    :quicken_clock => day.chores[1] = Chore { name: "Clock", period: 240, slack: 1 }
    :read_earlier => day.spells.insert(0, Spell { start: 60, pages: 1, pace: 1 })
    :stop_reading => day.spells.clear()
    :cheapen_radio => day.hardware.radio_start = 1
  }

  day
}

type Here = slide | add_chore | edit_clock | delete_clock | read | unread | edit_costs | undo | redo

// Takes the step on the page, and returns what it should make of the newest day.
fn Here.take_in(self, tab: BrowserTab, take day: Day) -> Day {
  match self {
    :slide => {
      tab.type(slack_slider, "240")
      for edit chore in day.chores {
        if chore.name == "Clock" and chore.period > 240 { chore.slack = 240 }
      }
    }
    :add_chore => {
      tab.click("Add a chore")
      tab.type("Name", "Ping")
      tab.click("Save")
      day.chores.push(Chore { name: "Ping", period: 30, slack: 5, work: 50 })
    }
    :edit_clock => {
      tab.click("Edit Clock")
      tab.type("Energy a run (mJ)", "7")
      tab.click("Save")
      for edit chore in day.chores {
        if chore.name == "Clock" { chore.work = 7 }
      }
    }
    :delete_clock => {
      tab.click("Edit Clock")
      tab.click("Delete")
      day.chores.retain(chore => chore.name != "Clock")
    }
    :read => {
      tab.type("From", "20:00")
      tab.click("Add page turns")
      day.spells.push(Spell { start: 72_000, pages: 10, pace: 60 })
    }
    :unread => {
      tab.click("Remove the reading at 09:05")
      day.spells.retain(spell => spell.start != 32_700)
    }
    :edit_costs => {
      tab.click("Edit costs")
      tab.type("A radio start (mJ)", "7")
      tab.click("Save")
      day.hardware.radio_start = 7
    }
    :undo => tab.click("Undo")
    :redo => tab.click("Redo")
  }

  day
}

test "every edit is made to the newest day, even by a tab that hasn't heard of it" {
  set_time_limit(5m)
  (elsewhere, here) = (each(Elsewhere.all), each(Here.all))

  // This leaves something to undo and something to redo.
  tab = open_day()
  tab.type(slack_slider, "11")
  tab.click("Add page turns")
  tab.click("Undo")

  newest = elsewhere.done_to(stored_day(tab))
  tab.store(:local, "day", json.encode(newest), is_heard: false)
  expected = here.take_in(tab, newest)
  expect stored_day(tab) == expected

  // Undo goes back as far as the other tab's work, and no further.
  if expected != newest { tab.click("Undo") }
  expect stored_day(tab) == newest and tab.is_disabled("Undo")
}

// A field's label, what's typed in it, and the change that this makes to the stored text.
data Entry { label: Text, typed: Text, before: Text, after: Text }

fn entry(label: Str, name: Str, theirs: Int, ours: Int) -> Entry {
  Entry { label, typed: "{ours}", before: "\"{name}\":{theirs}", after: "\"{name}\":{ours}" }
}

// For each field in turn, another tab saves `newest` behind the open form, and then just that field
// is changed here.
fn expect_one_change_each(button: Str, newest: Day, entries: [Entry]) {
  (tab, theirs) = (open_day(), json.encode(newest))
  for it in entries {
    tab.store(:local, "day", json.encode(small_day))
    tab.click(button)
    expect tab.count(css("dialog input:not([disabled]), dialog select")) == entries.size
    tab.store(:local, "day", theirs)
    if it.typed.is_empty() { tab.click(it.label) } else { tab.type(it.label, it.typed) }
    tab.click("Save")
    expect tab.stored(:local, "day") == theirs.replace(it.before, it.after)
  }
}

test "the chore's form changes just the fields that were changed in it" {
  var newest = small_day
  newest.chores = [
    Chore {
      name: "Clock",
      period: 99,
      slack: 9,
      first_due: 9,
      needs_radio: true,
      work: 9,
      most_slack: 19,
      due_range: DueRange { earliest: 5, latest: 29 },
    },
  ]
  expect_one_change_each("Edit Clock", newest, [
    Entry { label: "Name", typed: "Watch", before: "Clock", after: "Watch" },
    entry("Every (minutes)", "period", 99, 77),
    entry("May be late (minutes)", "slack", 9, 7),
    Entry { ..entry("First due", "first_due", 9, 7), typed: "00:07" },
    entry("Energy a run (mJ)", "work", 9, 7),
    Entry { label: "Needs the radio", typed: "", before: "true", after: "true" },
    entry("Most slack (minutes)", "most_slack", 19, 17),
    Entry { ..entry("Earliest first due", "earliest", 5, 7), typed: "00:07" },
    Entry { ..entry("Latest first due", "latest", 29, 27), typed: "00:27" },
  ])
}

test "so does the form for costs" {
  // Every figure differs from the small day's.
  var newest = Example.blank.day()
  newest.hardware.page_turn = 333
  newest.hardware.sleep.doze.round_trip = 66
  newest.hardware.between_pages = :doze
  expect_one_change_each("Edit costs", newest, [
    entry("A wakeup (mJ)", "wakeup", 250, 7),
    entry("A radio start (mJ)", "radio_start", 4000, 7),
    entry("Drawing a page (mJ)", "page_turn", 333, 7),
    entry("Battery (mWh)", "battery", 5550, 7),
    entry("Idle power", "power", 30_000, 30_007),
    entry("Doze power", "power", 8000, 8007),
    entry("Doze round trip", "round_trip", 66, 67),
    entry("Suspend power", "power", 2500, 2507),
    entry("Suspend round trip", "round_trip", 400, 407),
    entry("Hibernate power", "power", 400, 407),
    entry("Hibernate round trip", "round_trip", 1500, 1507),
    Entry { label: "Sleep between pages", typed: "Idle", before: `:"doze"`, after: `:"idle"` },
  ])
}

test "one tab's new battery and another's sleep between pages are both kept" {
  (first, second) = (open_day(), open_tab("/"))
  first.click("Edit costs")
  set_page_sleep(second, "Doze")
  first.type("Battery (mWh)", "2000")
  first.click("Save")

  var expected = small_day
  (expected.hardware.battery, expected.hardware.between_pages) = (2000, :doze)
  expect stored_day(first) == expected
}

test "if the two tabs' changes don't fit together, the form shows both and says why" {
  tab = open_day()
  tab.click("Edit Clock")
  tab.store(:local, "day", json.encode(Elsewhere.quicken_clock.done_to(small_day)))
  tab.type("May be late (minutes)", "300")
  tab.click("Save")
  expect form_problem(tab).ends_with("up to 3 h 59 min late.")
  expect tab.value("Every (minutes)") == "240"
  tab.type("Every (minutes)", "480")
  tab.click("Save")
  expect (stored_day(tab).chores[1].period, stored_day(tab).chores[1].slack) == (480, 300)
}

const chore_gone = "Another tab has renamed or deleted “Fetch deliveries”, so nothing was changed."

// Opens a chore's form in two tabs, and types a new energy in the first.
fn two_forms() -> (BrowserTab, BrowserTab) {
  (first, second) = (open_tab("/"), open_tab("/"))
  for tab in [first, second] { tab.click("Edit Fetch deliveries") }
  first.type("Energy a run (mJ)", "700")
  (first, second)
}

test "a form whose chore another tab has renamed changes nothing, and keeps what was typed" {
  (first, second) = two_forms()
  second.type("Name", "Fetch books")
  second.click("Save")
  first.click(each("Save", "Delete"))
  expect form_problem(first) == chore_gone
  expect first.value("Energy a run (mJ)") == "700"

  first.click("Cancel")
  for tab in [first, second] {
    expect chore_rows(tab).size == 9 and figures(tab) == commuter_figures
  }

  first.click("Edit Fetch books")
  expect first.value("Energy a run (mJ)") == "600"
  first.type("Energy a run (mJ)", "700")
  first.click("Save")
  expect figures(first) == "204 | 39 | 613.3 J | 32.6 days"
}

test "so does one whose chore another tab has deleted" {
  (first, second) = two_forms()
  second.click("Delete")
  first.click(each("Save", "Delete"))
  expect form_problem(first) == chore_gone
  expect first.value("Energy a run (mJ)") == "700"
  first.click("Cancel")
  expect chore_rows(first).size == 8 and figures(first) == "181 | 32 | 544.1 J | 36.7 days"
}

test "a form acts on whichever chore has its name by then" {
  (first, second) = two_forms()
  second.type("Name", "Fetch books")
  second.click("Save")
  second.click("Edit Set the clock")
  second.type("Name", "Fetch deliveries")
  second.click("Save")
  first.click("Save")
  expect first.count(css("dialog")) == 0 and figures(first) == "204 | 39 | 615.3 J | 32.5 days"
  expect stored_day(first).chores[6..8].map(it => "{it.name}, {it.period}, {it.slack}, {it.work}")
    == ["Fetch books, 60, 5, 600", "Fetch deliveries, 180, 90, 700"]
}

test "if the other tab only changed the chore, the day has both changes" {
  (first, second) = two_forms()
  second.type("May be late (minutes)", "28")
  second.click("Save")
  first.click("Save")
  expect figures(first) == "181 | 32 | 560.9 J | 35.6 days"
}

test "saving a form keeps the slack that another tab set while it was open" {
  first = open_day()
  first.click("Edit Clock")
  second = open_tab("/")
  second.type(slack_slider, "77")
  wait(1s)
  first.type("Energy a run (mJ)", "3")
  first.click("Save")
  expect first.value(slack_slider) == "77"
}

test "two tabs share the day, and neither can undo the other's work" {
  first = open_example("Three timers")
  second = open_tab("/")
  choose_example(second, "A blank day")
  wait(1s)
  expect timers(first) == "0" and first.is_disabled("Undo")
}

test "a tab that slept through another's work adds to it, and doesn't replace it" {
  tab = open_day()
  tab.store(:local, "day", json.encode(late_day), is_heard: false)
  tab.click("Add page turns")
  tab.reload()
  expect text_of(tab, ".names button") == "Backup | Index | Sync"
  expect text_of(tab, "#reading li .link") == "09:05 | 23:50"
}

test "a look at an example in a second tab doesn't cost the day that was entered" {
  first = open_day()
  second = open_tab("/")
  choose_example(second, "Three timers")
  second.close()
  wait(1s)
  expect timers(first) == "3"
}

test "only the tab that opened a file knows that the day has a copy" {
  first = open_tab("/")
  choose_file(first, json.encode(hourly_day))
  second = open_tab("/")
  choose_example(second, "Three timers")
  expect second.is_visible("Replace it")
  second.click("Cancel")
  choose_example(first, "Three timers")
  expect not first.is_visible("Replace it") and figures(first) == "32 | 8 | 129.1 J | 154.8 days"
}

test "a search starts from the newest day, even in a tab that hasn't heard of it" {
  tab = open_tab("/")
  day = day_of([hourly("A", 30), Chore { ..hourly("B", 0), slack: 10, most_slack: 45 }])
  tab.store(:local, "day", json.encode(day), is_heard: false)
  suggest(tab)
  expect search_rows(tab) == ["B, Slack 10 min → 30 min, 42.0 J, 24, 0, 78.1 J, 256.0 days"]
}

test "a tab that missed another's save can't apply a suggestion over it" {
  tab = open_tab("/")
  suggest(tab)
  theirs = json.encode(Example.untuned.day())
  tab.store(:local, "day", theirs, is_heard: false)
  tab.click("Apply to Battery gauge: Slack 2 min → 8 min")
  expect tab.stored(:local, "day") == theirs and search_status(tab) == outdated_status
}

test "a proposal can't bring back a chore that another tab deleted" {
  set_time_limit(120s)
  first = open_tab("/")
  propose(first, "40")
  is_heard = each(true, false)
  second = open_tab("/", browser: if is_heard { "tab" } else { "another" })
  second.click("Edit Battery gauge")
  second.click("Delete")
  theirs = second.stored(:local, "day")
  if not is_heard {
    first.store(:local, "day", theirs.map(text => text[..]), is_heard: false)
    first.click("Apply the proposal")
  }

  wait(1s)
  expect search_status(first) == outdated_status and not first.is_visible("Apply the proposal")
  expect first.stored(:local, "day") == theirs and not first.is_visible("Edit Battery gauge")
}
