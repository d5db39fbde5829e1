// Tabs share one day, and none may lose what another has saved.
import json
import test_tabs { BrowserTab, css, open_tab }
import ./helpers { form_problem, open_day, set_page_sleep, slack_slider, stored_day }
import ./rules/chores { Chore, DueRange }
import ./rules/examples { Example }
import ./rules/reading { Sitting }
import ./rules/samples { small_day }
import ./rules/setup { Setup }

with test_tabs

// What another tab does. Some of these move or remove the row that this tab goes on to change.
type Elsewhere =
  | drop_log
  | drop_clock
  | rename_clock
  | quicken_clock
  | read_earlier
  | stop_reading
  | cheapen_radio

fn Elsewhere.done_to(self, take day: Setup) -> Setup {
  match self {
    :drop_log => day.chores.retain(chore => chore.name != "Log")
    :drop_clock => day.chores.retain(chore => chore.name != "Clock")
    :rename_clock => day.chores[1].name = "clock"
    :quicken_clock => day.chores[1] = Chore { name: "Clock", period: 240, slack: 1 }
    :read_earlier => day.sittings.insert(0, Sitting { start: 60, pages: 1, pace: 1 })
    :stop_reading => day.sittings.clear()
    :cheapen_radio => day.hardware.radio_start = 1
  }

  day
}

type Here = slide | add_chore | edit_clock | delete_clock | read | unread | edit_costs | undo | redo

// Takes the step on the page, and returns what it should make of the newest day.
fn Here.take_in(self, tab: BrowserTab, take day: Setup) -> Setup {
  match self {
    :slide => {
      tab.type(slack_slider, "240")
      for edit chore in day.chores {
        if chore.name == "Clock" and chore.period > 240 { chore.slack = 240 }
      }
    }
    :add_chore => {
      tab.click("Add a chore")
      tab.type("Name", "Ping")
      tab.click("Save")
      day.chores.push(Chore { name: "Ping", period: 30, slack: 5, work: 50 })
    }
    :edit_clock => {
      tab.click("Edit Clock")
      tab.type("Energy a run (mJ)", "7")
      tab.click("Save")
      for edit chore in day.chores {
        if chore.name == "Clock" { chore.work = 7 }
      }
    }
    :delete_clock => {
      tab.click("Edit Clock")
      tab.click("Delete")
      day.chores.retain(chore => chore.name != "Clock")
    }
    :read => {
      tab.type("From", "20:00")
      tab.click("Add page turns")
      day.sittings.push(Sitting { start: 72_000, pages: 10, pace: 60 })
    }
    :unread => {
      tab.click("Remove the reading at 09:05")
      day.sittings.retain(sitting => sitting.start != 32_700)
    }
    :edit_costs => {
      tab.click("Edit costs")
      tab.type("A radio start (mJ)", "7")
      tab.click("Save")
      day.hardware.radio_start = 7
    }
    :undo => tab.click("Undo")
    :redo => tab.click("Redo")
  }

  day
}

test "every edit is made to the newest day, even by a tab that hasn't heard of it" {
  set_time_limit(5m)
  (elsewhere, here) = (each(Elsewhere.all), each(Here.all))

  // This leaves something to undo and something to redo.
  tab = open_day()
  tab.type(slack_slider, "11")
  tab.click("Add page turns")
  tab.click("Undo")

  newest = elsewhere.done_to(stored_day(tab))
  tab.store(:local, "day", json.encode(newest), is_heard: false)
  expected = here.take_in(tab, newest)
  expect stored_day(tab) == expected

  // Undo goes back as far as the other tab's work, and no further.
  if expected != newest { tab.click("Undo") }
  expect stored_day(tab) == newest and tab.is_disabled("Undo")
}

// A field's label, what's typed in it, and the change that this makes to the stored text.
data Entry { label: Text, typed: Text, before: Text, after: Text }

fn entry(label: Str, name: Str, theirs: Int, ours: Int) -> Entry {
  Entry { label, typed: "{ours}", before: "\"{name}\":{theirs}", after: "\"{name}\":{ours}" }
}

// For each field in turn, another tab saves `newest` behind the open form, and then just that field
// is changed here.
fn expect_one_change_each(button: Str, newest: Setup, entries: [Entry]) {
  (tab, theirs) = (open_day(), json.encode(newest))
  for it in entries {
    tab.store(:local, "day", json.encode(small_day))
    tab.click(button)
    expect tab.count(css("dialog input:not([disabled]), dialog select")) == entries.size
    tab.store(:local, "day", theirs)
    if it.typed.is_empty() { tab.click(it.label) } else { tab.type(it.label, it.typed) }
    tab.click("Save")
    expect tab.stored(:local, "day") == theirs.replace(it.before, it.after)
  }
}

test "the chore's form changes just the fields that were changed in it" {
  var newest = small_day
  newest.chores = [
    Chore {
      name: "Clock",
      period: 99,
      slack: 9,
      first_due: 9,
      needs_radio: true,
      work: 9,
      most_slack: 19,
      due_range: DueRange { earliest: 5, latest: 29 },
    },
  ]
  expect_one_change_each("Edit Clock", newest, [
    Entry { label: "Name", typed: "Watch", before: "Clock", after: "Watch" },
    entry("Every (minutes)", "period", 99, 77),
    entry("May be late (minutes)", "slack", 9, 7),
    Entry { ..entry("First due", "first_due", 9, 7), typed: "00:07" },
    entry("Energy a run (mJ)", "work", 9, 7),
    Entry { label: "Needs the radio", typed: "", before: "true", after: "true" },
    entry("Most slack (minutes)", "most_slack", 19, 17),
    Entry { ..entry("Earliest first due", "earliest", 5, 7), typed: "00:07" },
    Entry { ..entry("Latest first due", "latest", 29, 27), typed: "00:27" },
  ])
}

test "so does the form for costs" {
  // Every figure differs from the small day's.
  var newest = Example.blank.setup()
  newest.hardware.page_turn = 333
  newest.hardware.sleep.doze.round_trip = 66
  newest.hardware.between_pages = :doze
  expect_one_change_each("Edit costs", newest, [
    entry("A wakeup (mJ)", "wakeup", 250, 7),
    entry("A radio start (mJ)", "radio_start", 4000, 7),
    entry("Drawing a page (mJ)", "page_turn", 333, 7),
    entry("Battery (mWh)", "battery", 5550, 7),
    entry("Idle power", "power", 30_000, 30_007),
    entry("Doze power", "power", 8000, 8007),
    entry("Doze round trip", "round_trip", 66, 67),
    entry("Suspend power", "power", 2500, 2507),
    entry("Suspend round trip", "round_trip", 400, 407),
    entry("Hibernate power", "power", 400, 407),
    entry("Hibernate round trip", "round_trip", 1500, 1507),
    Entry { label: "Sleep between pages", typed: "Idle", before: `:"doze"`, after: `:"idle"` },
  ])
}

test "one tab's new battery and another's sleep between pages are both kept" {
  (first, second) = (open_day(), open_tab("/"))
  first.click("Edit costs")
  set_page_sleep(second, "Doze")
  first.type("Battery (mWh)", "2000")
  first.click("Save")

  var expected = small_day
  (expected.hardware.battery, expected.hardware.between_pages) = (2000, :doze)
  expect stored_day(first) == expected
}

test "if the two tabs' changes don't fit together, the form shows both and says why" {
  tab = open_day()
  tab.click("Edit Clock")
  tab.store(:local, "day", json.encode(Elsewhere.quicken_clock.done_to(small_day)))
  tab.type("May be late (minutes)", "300")
  tab.click("Save")
  expect form_problem(tab).ends_with("up to 3 h 59 min late.")
  expect tab.value("Every (minutes)") == "240"
  tab.type("Every (minutes)", "480")
  tab.click("Save")
  expect (stored_day(tab).chores[1].period, stored_day(tab).chores[1].slack) == (480, 300)
}
