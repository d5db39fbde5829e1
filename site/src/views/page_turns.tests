import test_tabs { css, open_tab, role }
import ../helpers { click_lane_at, figures, open_day, open_example, position, text_of, timers }
import ../rules/chores { Chore }
import ../rules/samples { day_of }

with test_tabs

test "page turns start where the timeline is, and take over its timer" {
  tab = open_day()
  tab.type("Time of day", "4200")
  expect tab.value("From") == "01:10"
  tab.click("Add page turns")
  expect timers(tab) == "2" and position(tab) == "01:10 Wakeup 1 of 15"
  expect text_of(tab, "#gather li") == "Clock 10 min late | Log 40 min late | Sync waits for 02:00"
  expect text_of(tab, "#reading li span") == "10 pages, 1 min each | 3 pages, 30 s each"

  tab.click("Remove the reading at 01:10")
  expect timers(tab) == "3" and text_of(tab, "#reading li span") == "3 pages, 30 s each"
}

test "a typed time is used once, and then the field follows the timeline again" {
  tab = open_day()
  tab.type("From", "17:02")
  tab.type("Pages", "1")
  tab.click("Next wakeup")
  tab.click("Add page turns")
  expect position(tab) == "17:02 Wakeup 6 of 6"
  tab.click("Go to 09:05")
  expect tab.value("From") == "09:05"
}

test "mistakes in the form are explained, and add nothing" {
  tab = open_day()
  tab.type("From", "23:55")
  tab.click("Add page turns")
  expect tab.texts(role(:alert)) == ["Page turns have to be over by midnight."]
  tab.type("Pages", "")
  expect tab.count(role(:alert)) == 0
  tab.click("Add page turns")
  expect tab.texts(role(:alert)) == ["Fill in every field."]
  expect tab.is_disabled("Undo")
}

test "a click on the timeline's lane turns one page there" {
  tab = open_day()
  tab.type("Time of day", "4200")
  click_lane_at(tab, 63.0)
  expect position(tab) == "01:03 Wakeup 1 of 6" and timers(tab) == "2"
}

test "a click on the lane at a minute that has a page turn just goes there" {
  tab = open_tab("/")
  tab.resize(1400, 900)
  click_lane_at(tab, 470.0)
  expect position(tab) == "07:50 Wakeup 72 of 278"
  expect tab.count(css(".toast")) == 0 and tab.is_disabled("Undo")
}

// The plan runs on to the chore's wakeup at 24:30, and so does the lane.
test "a click on the lane after midnight is refused" {
  tab = open_day(day_of([Chore { name: "Late", period: 1440, slack: 90, first_due: 1380 }]))
  expect figures(tab) == "1 | 0 | 36.3 J | 550.3 days"
  click_lane_at(tab, 1455.0, last_minute: 1470.0)
  expect tab.is_visible("Page turns have to be over by midnight.") and tab.is_disabled("Undo")
  click_lane_at(tab, 1420.0, last_minute: 1470.0)
  expect text_of(tab, "#reading li .link") == "23:40"
  expect text_of(tab, "#reading li span") == "1 page"
  expect figures(tab) == "0 | 0 | 38.1 J | 524.3 days"
}

// These four spells add up to 2,000 pages, but overlap to make only 503 page turns.
test "a day that's full of overlapping reading is told which limit it has met" {
  tab = open_example("A blank day")
  tab.type("Pages", "500")
  for start in ["00:00", "00:01", "00:02", "00:03", "00:04"] {
    tab.type("From", start)
    tab.click("Add page turns")
  }

  expect position(tab) == "00:03 Wakeup 4 of 503"
  expect tab.texts(role(:alert)) == ["A day's spells of reading can add up to 2,000 pages."]
}
