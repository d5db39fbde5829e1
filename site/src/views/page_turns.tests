import test_tabs { role }
import ../helpers { click_lane_at, open_day, open_example, position, text_of, timers }

with test_tabs

test "page turns start where the timeline is, and take over its timer" {
  tab = open_day()
  tab.type("Time of day", "4200")
  expect tab.value("From") == "01:10"
  tab.click("Add page turns")
  expect timers(tab) == "2" and position(tab) == "01:10 Wakeup 1 of 15"
  expect text_of(tab, "#gather li") == "Clock 10 min late | Log 40 min late | Sync waits for 02:00"
  expect text_of(tab, "#reading li span") == "10 pages, 1 min each | 3 pages, 30 s each"

  tab.click("Remove the reading at 01:10")
  expect timers(tab) == "3" and text_of(tab, "#reading li span") == "3 pages, 30 s each"
}

test "a typed time is used once, and then the field follows the timeline again" {
  tab = open_day()
  tab.type("From", "17:02")
  tab.type("Pages", "1")
  tab.click("Next wakeup")
  tab.click("Add page turns")
  expect position(tab) == "17:02 Wakeup 6 of 6"
  tab.click("Go to 09:05")
  expect tab.value("From") == "09:05"
}

test "mistakes in the form are explained, and add nothing" {
  tab = open_day()
  tab.type("From", "23:55")
  tab.click("Add page turns")
  expect tab.texts(role(:alert)) == ["Page turns have to be over by midnight."]
  tab.type("Pages", "")
  expect tab.count(role(:alert)) == 0
  tab.click("Add page turns")
  expect tab.texts(role(:alert)) == ["Fill in every field."]
  expect tab.is_disabled("Undo")
}

test "a click on the timeline's lane turns one page there" {
  tab = open_day()
  tab.type("Time of day", "4200")
  click_lane_at(tab, 63.0)
  expect position(tab) == "01:03 Wakeup 1 of 6" and timers(tab) == "2"
}

// These four spells add up to 2,000 pages, but overlap to make only 503 page turns.
test "a day that's full of overlapping reading is told which limit it has met" {
  tab = open_example("A blank day")
  tab.type("Pages", "500")
  for start in ["00:00", "00:01", "00:02", "00:03", "00:04"] {
    tab.type("From", start)
    tab.click("Add page turns")
  }

  expect position(tab) == "00:03 Wakeup 4 of 503"
  expect tab.texts(role(:alert)) == ["A day's spells of reading can add up to 2,000 pages."]
}
