import test_tabs { BrowserTab, css, open_tab, role, wait }
import ../helpers {
  click_here, commuter_figures, figures, open_day, open_example, position, text_of, timers,
}

with test_tabs

test "page turns start where the timeline is, and take over its timer" {
  tab = open_day()
  tab.type("Time of day", "4200")
  expect tab.value("From") == "01:10"
  tab.click("Add page turns")
  expect timers(tab) == "2" and position(tab) == "01:10 Wakeup 1 of 15"
  expect text_of(tab, "#gather li") == "Clock 10 min late | Log 40 min late | Sync waits for 02:00"
  expect text_of(tab, "#reading li span") == "10 pages, 1 min each | 3 pages, 30 s each"

  tab.click("Remove the reading at 01:10")
  expect timers(tab) == "3" and text_of(tab, "#reading li span") == "3 pages, 30 s each"
}

test "a typed time is used once, and then the field follows the timeline again" {
  tab = open_day()
  tab.type("From", "17:02")
  tab.type("Pages", "1")
  tab.click("Next wakeup")
  tab.click("Add page turns")
  expect position(tab) == "17:02 Wakeup 6 of 6"
  tab.click("Go to 09:05")
  expect tab.value("From") == "09:05"
}

test "mistakes in the form are explained, and add nothing" {
  tab = open_day()
  tab.type("From", "23:55")
  tab.click("Add page turns")
  expect tab.texts(role(:alert)) == ["Page turns have to be over by midnight."]
  tab.type("Pages", "")
  expect tab.count(role(:alert)) == 0
  tab.click("Add page turns")
  expect tab.texts(role(:alert)) == ["Fill in every field."]
  expect tab.is_disabled("Undo")
}

test "a double click adds or removes just one spell of reading" {
  tab = open_day()
  tab.type("Time of day", "4200")
  tab.double_click("Add page turns")
  expect tab.count(css("#reading li")) == 2
  tab.double_click("Remove the reading at 01:10")
  expect text_of(tab, "#reading li span") == "3 pages, 30 s each"
}

// The lane's dots are 13 px down.
fn click_lane_at(tab: BrowserTab, minutes: F64, y: F64 = 5.0) {
  wait(1s)
  lane = tab.bounding_box(css(".lane.pages"))
  tab.point_at(css(".lane.pages"), lane.width * minutes / 1440.0, y)
  click_here(tab)
}

test "a click on the timeline's lane turns one page there" {
  tab = open_day()
  tab.type("Time of day", "4200")
  click_lane_at(tab, 63.0)
  expect position(tab) == "01:03 Wakeup 1 of 6" and timers(tab) == "2"
}

fn spells(tab: BrowserTab) -> Text { text_of(tab, "#reading li .link") }

test "a double click on the lane turns just the page that was pointed at" {
  tab = open_tab("/")
  tab.resize(1400, 900)
  click_lane_at(tab, 526.0)
  wait(each(80ms, 150ms, 250ms))
  click_here(tab)
  expect spells(tab) == "07:50 | 08:46 | 17:40 | 22:10" and position(tab).starts_with("08:46 ")
  expect figures(tab) == "203 | 39 | 611.2 J | 32.7 days"
  tab.click("Undo")
  expect figures(tab) == commuter_figures and tab.is_disabled("Undo")
}

test "two separate clicks on the lane turn two pages" {
  tab = open_tab("/")
  tab.resize(1400, 900)
  click_lane_at(tab, 526.0)
  wait(2s)
  click_here(tab)
  expect spells(tab) == "07:50 | 08:46 | 10:14 | 17:40 | 22:10"
  expect figures(tab) == "202 | 39 | 611.5 J | 32.7 days"
}

test "a double click on a page turn just goes there" {
  tab = open_tab("/")
  tab.resize(1400, 900)
  click_lane_at(tab, 470.0, y: 13.0)
  wait(each(80ms, 150ms, 250ms))
  click_here(tab)
  expect spells(tab) == "07:50 | 17:40 | 22:10" and position(tab).starts_with("07:50 ")
  expect tab.is_disabled("Undo")
}

// These four spells add up to 2,000 pages, but overlap to make only 503 page turns.
test "a day that's full of overlapping reading is told which limit it has met" {
  tab = open_example("A blank day")
  tab.type("Pages", "500")
  for start in ["00:00", "00:01", "00:02", "00:03", "00:04"] {
    tab.type("From", start)
    tab.click("Add page turns")
  }

  expect position(tab) == "00:03 Wakeup 4 of 503"
  expect tab.texts(role(:alert)) == ["A day's spells of reading can add up to 2,000 pages."]
}
