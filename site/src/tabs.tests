// Tabs share one day, and none may lose what another has saved.
import json
import test_tabs { BrowserTab }
import ./helpers { open_day }
import ./rules/chores { Chore }
import ./rules/reading { Sitting }
import ./rules/setup { Setup }

with test_tabs

// What another tab does. Some of these move or remove the row that this tab goes on to change.
type Elsewhere = drop_log | drop_clock | quicken_clock | read_earlier | stop_reading | cheapen_radio

fn Elsewhere.done_to(self, take day: Setup) -> Setup {
  match self {
    :drop_log => day.chores.retain(chore => chore.name != "Log")
    :drop_clock => day.chores.retain(chore => chore.name != "Clock")
    :quicken_clock => day.chores[1] = Chore { name: "Clock", period: 240, slack: 1 }
    :read_earlier => day.sittings.insert(0, Sitting { start: 60, pages: 1, pace: 1 })
    :stop_reading => day.sittings.clear()
    :cheapen_radio => day.hardware.radio_start = 1
  }

  day
}

type Here = slide | add_chore | delete_clock | read | unread | edit_costs | undo | redo

// Takes the step on the page, and returns what it should make of the newest day.
fn Here.take_in(self, tab: BrowserTab, take day: Setup) -> Setup {
  match self {
    :slide => {
      tab.type("Minutes that it may be late", "240")
      for edit chore in day.chores {
        if chore.name == "Clock" and chore.period > 240 { chore.slack = 240 }
      }
    }
    :add_chore => {
      tab.click("Add a chore")
      tab.type("Name", "Ping")
      tab.click("Save")
      day.chores.push(Chore { name: "Ping", period: 30, slack: 5, work: 50 })
    }
    :delete_clock => {
      tab.click("Edit Clock")
      tab.click("Delete")
      day.chores.retain(chore => chore.name != "Clock")
    }
    :read => {
      tab.type("From", "20:00")
      tab.click("Add page turns")
      day.sittings.push(Sitting { start: 72_000, pages: 10, pace: 60 })
    }
    :unread => {
      tab.click("Remove the reading at 09:05")
      day.sittings.retain(sitting => sitting.start != 32_700)
    }
    :edit_costs => {
      tab.click("Edit costs")
      tab.type("A radio start (mJ)", "7")
      tab.click("Save")
      day.hardware.radio_start = 7
    }
    :undo => tab.click("Undo")
    :redo => tab.click("Redo")
  }

  day
}

fn stored_day(tab: BrowserTab) -> Setup {
  json.decode<Setup>(tab.stored(:local, "day") else panic("no day is stored"))
}

test "every edit is made to the newest day, even by a tab that hasn't heard of it" {
  set_time_limit(5m)
  (elsewhere, here) = (each(Elsewhere.all), each(Here.all))

  // This leaves something to undo and something to redo.
  tab = open_day()
  tab.type("Minutes that it may be late", "11")
  tab.click("Add page turns")
  tab.click("Undo")

  newest = elsewhere.done_to(stored_day(tab))
  tab.store(:local, "day", json.encode(newest), is_heard: false)
  expected = here.take_in(tab, newest)
  expect stored_day(tab) == expected

  // Undo goes back as far as the other tab's work, and no further.
  if expected != newest { tab.click("Undo") }
  expect stored_day(tab) == newest and tab.is_disabled("Undo")
}
