import test_tabs { BrowserTab, css }
import ../helpers { open_day, open_example, style_percent, text_of }
import ../rules/chores { Chore }
import ../rules/day { Day }
import ../rules/examples { Example }
import ../rules/reading { Spell }
import ../rules/samples { small_day, with_page_sleep }
import ../rules/sleep { SleepState }

with test_tabs

fn open_at(time: Int) -> BrowserTab {
  tab = open_day()
  tab.type("Time of day", "{time}")
  tab
}

test "a timer wakeup names its deadline, who joins, and who waits for the radio" {
  tab = open_at(4200)
  expect text_of(tab, "#deadline p")
    == "Clock was due at 01:00 and may be 10 min late. No other wakeup falls in its window, so it forces this one."
  expect text_of(tab, "#deadline li")
    == "Clock by 01:10 | Log by 01:30 | Mail by 02:00 | Sync by 03:05"
  expect text_of(tab, "#deadline li.urgent") == "Clock by 01:10"
  expect text_of(tab, "#gather p")
    == "1 chore joins it. The radio stays off, since its chores can share a later wakeup."
  expect text_of(tab, "#gather li") == "Clock 10 min late | Log 40 min late | Sync waits for 02:00"
  expect text_of(tab, "#sleep p")
    == "It's 50 min until the next wakeup, and Hibernate costs least. It repays entering and leaving after 16 min 41 s."
  expect text_of(tab, "#sleep li")
    == "Idle 30.0 J | Doze 12.1 J | Suspend 3.36 J | Hibernate 1.56 J"
}

test "a radio start names the chore that couldn't wait" {
  tab = open_at(7200)
  expect text_of(tab, "#deadline p").starts_with("Mail was due at 02:00 and can't be late.")
  expect text_of(tab, "#gather p")
    == "1 chore joins it. The radio starts, since this is the last chance for Mail."
  expect text_of(tab, "#gather li") == "Mail on time | Sync 55 min late"
}

test "a page turn carries a chore, and leaves a gap that's too short for a deep sleep" {
  tab = open_at(32_700)
  expect text_of(tab, "#deadline p").starts_with("The reader turns a page.")
  expect text_of(tab, "#gather li") == "Clock 5 min late"
  expect text_of(tab, "#sleep p")
    == "It's 30 s until the next wakeup, and Doze costs least. Suspend would need 1 min 41 s to repay entering and leaving it."
  expect text_of(tab, "#sleep .chosen") == "Doze 180 mJ"
  expect style_percent(tab, ".chosen .whole", "width") == "33.3"
  expect style_percent(tab, ".chosen .trip", "width") == "11.1"
  tab.click("Next wakeup")
  expect text_of(tab, "#gather p") == "No chore joins it."
}

test "a gap between pages gives the setting as its reason, and names a cheaper depth" {
  tab = open_day(with_page_sleep(Example.commuter.day(), :doze))
  tab.type("Time of day", "63600")
  expect text_of(tab, "#sleep p")
    == "It's 1 min 10 s until the next wakeup, and “Sleep between pages” is set to Doze. Suspend would be cheapest, at 575 mJ."
  expect text_of(tab, "#sleep .chosen") == "Doze 620 mJ"
  expect tab.count(css(`.sleep .depth-doze[data-tip="Doze for 1 min 10 s"]`)) > 0
  expect tab.count(css(`.sleep [data-tip="Suspend for 1 min 10 s"]`)) == 0

  // The gap from 17:30 leads up to the spell's first page.
  tab.click("Previous wakeup")
  expect text_of(tab, "#sleep p")
    .starts_with("It's 10 min until the next wakeup, and Hibernate costs least.")

  tab.type("Time of day", "28200")
  expect text_of(tab, "#sleep p")
    == "It's 55 s until the next wakeup, and “Sleep between pages” is set to Doze."
}

test "a gap that's too short to repay the setting says so" {
  var day = with_page_sleep(small_day, :suspend)
  tab = open_day(day)
  tab.type("Time of day", "32700")
  expect text_of(tab, "#sleep p")
    == "It's 30 s until the next wakeup, and “Sleep between pages” is set to Suspend. That needs 1 min 41 s to repay entering and leaving it, so this gap is in Doze."
  expect text_of(tab, "#sleep .chosen") == "Doze 180 mJ"
  tab.close()

  // With these costs Hibernate pays sooner than Suspend does, but it's deeper than the setting.
  day.hardware.sleep.suspend = SleepState { power: 3900, round_trip: 1200 }
  day.spells = [Spell { start: 32_700, pages: 2, pace: 600 }]
  slow = open_day(day)
  slow.type("Time of day", "32700")
  expect text_of(slow, "#sleep p").ends_with("is in Doze. Hibernate would be cheapest, at 1.32 J.")
}

test "the two ends of the day" {
  tab = open_at(86_400)
  expect text_of(tab, "#gather p") == "No other chore joins it."
  expect text_of(tab, "#sleep p").starts_with("It's 6 h 50 min until midnight")
  tab.click("Rewind to the start")
  expect text_of(tab, "#deadline p").starts_with("Nothing has run yet.")
  expect text_of(tab, "#gather p") == "The device hasn't woken yet."
  expect text_of(tab, "#sleep p").starts_with("It's 1 h 10 min until the next wakeup")
}

test "wakeups at midnight and after it have no gap beyond them" {
  early = Chore { name: "Early", period: 1440, slack: 0 }
  late = Chore { name: "Late", period: 1440, slack: 90, first_due: 1380 }
  tab = open_day(Day { ..small_day, chores: [early, late], spells: [] })
  tab.click("Rewind to the start")
  expect text_of(tab, "#sleep p").starts_with("The first wakeup is at once")
  tab.click("Next wakeup")
  tab.click("Next wakeup")
  expect text_of(tab, "#deadline li") == "Late by 24:30"
  expect text_of(tab, "#sleep p").starts_with("That was the last of the day's chores")
}

test "a blank day says so" {
  expect text_of(open_example("A blank day"), "#deadline p").starts_with("There are no chores")
}
