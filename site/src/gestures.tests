// A gesture that's meant for one thing mustn't work whatever else it happens to land on.
import test_tabs { BrowserTab, becomes_true, css, open_tab, wait }
import ./helpers {
  click_here, click_lane_at, commuter_figures, figures, open_day, open_example, open_phone,
  position, slack_slider, text_of, timers,
}

with test_tabs

// Scrolls the page until the target's top is this far down the window.
fn scroll_until(tab: BrowserTab, target: Str, top: F64) {
  tab.hover(css("h1"))
  tab.scroll_by(css("h1"), 0.0, tab.bounding_box(target).y - top)
  wait(1s)
}

test "wherever a swipe starts, scrolling leaves the page as it was" {
  set_time_limit(5m)
  target = each(slack_slider, "Time of day", css(".frame"), "11 min saves 89", "Add page turns")

  // The page has something to redo, and a search's results.
  tab = open_phone()
  tab.set_frame_rate(10)
  tab.click("Suggest changes")
  expect becomes_true(60s, () => tab.has_text(css("#search"), "that change alone"))
  before = (tab.stored(:local, "day"), tab.screen())

  // Each is where the finger lands, how far it wobbles sideways, and then where it goes.
  for (share, wobble, across, down) in [
    (0.75, 0.0, 0.0, -100.0),
    (0.05, 0.0, 0.0, 100.0),
    (0.2, 0.0, 0.0, -100.0),
    (0.5, 10.0, 10.0, -100.0),
    (0.9, 0.0, -90.0, 100.0),
    (0.5, 0.0, 95.0, -100.0),
  ] {
    scroll_until(tab, target, 200.0)
    (x, y) = (tab.bounding_box(target).width * share, 12.0)
    tab.finger_down(target, x, y)
    top = tab.bounding_box(target).y
    if wobble != 0.0 { tab.finger_move(target, x + wobble, y) }
    tab.finger_move(target, x + across, y + down)
    tab.finger_up()
    wait(1s)
    expect tab.bounding_box(target).y != top
    expect (tab.stored(:local, "day"), tab.screen()) == before
  }
}

// Clicks or taps a point of the window, which is within the target.
fn press_at(tab: BrowserTab, target: Str, x: F64, y: F64, by_finger: Bool) {
  box = tab.bounding_box(target)
  if by_finger {
    tab.finger_down(target, x - box.x, y - box.y)
    tab.finger_up()
  } else {
    tab.point_at(target, x - box.x, y - box.y)
    click_here(tab)
  }
}

// Opens the form without scrolling the page, and returns where the middle of its Save is.
fn open_costs(tab: BrowserTab) -> (F64, F64) {
  tab.fire_event("Edit costs", "click")
  wait(1s)
  tab.hover("Save")
  box = tab.bounding_box("Save")
  (box.x + box.width / 2.0, box.y + box.height / 2.0)
}

test "a double click that closes a form doesn't work what was behind it" {
  set_time_limit(5m)
  target = each(slack_slider, css(".lane.pages"), "11 min saves 89", "Add page turns")
  by_finger = each(false, true)

  // This finds where Save will be, and puts the target there.
  tab = open_phone()
  tab.set_frame_rate(10)
  (x, y) = open_costs(tab)
  tab.press("escape")
  scroll_until(tab, target, y - 10.0)
  before = (tab.stored(:local, "day"), tab.screen())

  expect open_costs(tab) == (x, y)
  if by_finger {
    press_at(tab, "Save", x, y, by_finger)
    wait(150ms)
    press_at(tab, target, x, y, by_finger)
  } else {
    tab.double_click("Save")
  }

  expect (tab.stored(:local, "day"), tab.screen()) == before

  // A click of its own, in the same place, does work it.
  wait(1s)
  press_at(tab, target, x, y, by_finger)
  expect (tab.stored(:local, "day"), tab.screen()) != before
}

test "a double click adds or removes just one spell of reading" {
  tab = open_day()
  tab.type("Time of day", "4200")
  tab.double_click("Add page turns")
  expect tab.count(css("#reading li")) == 2
  tab.double_click("Remove the reading at 01:10")
  expect text_of(tab, "#reading li span") == "3 pages, 30 s each"
}

fn spell_times(tab: BrowserTab) -> Text { text_of(tab, "#reading li .link") }

test "a double click on the lane turns just the page that was pointed at" {
  tab = open_tab("/")
  tab.resize(1400, 900)
  click_lane_at(tab, 526.0)
  wait(each(80ms, 150ms, 250ms))
  click_here(tab)
  expect spell_times(tab) == "07:50 | 08:46 | 17:40 | 22:10" and position(tab).starts_with("08:46 ")
  expect figures(tab) == "203 | 39 | 611.2 J | 32.7 days"
  tab.click("Undo")
  expect figures(tab) == commuter_figures and tab.is_disabled("Undo")
}

test "two separate clicks on the lane turn two pages" {
  tab = open_tab("/")
  tab.resize(1400, 900)
  click_lane_at(tab, 526.0)
  wait(2s)
  click_here(tab)
  expect spell_times(tab) == "07:50 | 08:46 | 10:14 | 17:40 | 22:10"
  expect figures(tab) == "202 | 39 | 611.5 J | 32.7 days"
}

test "a double click on a page turn just goes there" {
  tab = open_tab("/")
  tab.resize(1400, 900)
  click_lane_at(tab, 470.0, y: 13.0)
  wait(each(80ms, 150ms, 250ms))
  click_here(tab)
  expect spell_times(tab) == "07:50 | 17:40 | 22:10" and position(tab).starts_with("07:50 ")
  expect tab.is_disabled("Undo")
}

// Clicks a point of the timeline, which is given as fractions of its size, in a browser of its own.
// Returns the day that's then saved, and all that the page says.
fn after_clicks(count: Int, width: Int, hours: Str, across: F64, down: F64) -> (Text?, Text) {
  tab = open_tab("/", browser: "{count} clicks")
  tab.resize(width, 1200)
  tab.set_frame_rate(10)
  tab.click(hours)
  wait(1s)
  box = tab.bounding_box(css(".timeline"))
  tab.point_at(css(".timeline"), box.width * across, box.height * down)
  for _ in 0..count {
    click_here(tab)
    wait(300ms)
  }

  // Any press hides a tooltip, so the pointer is moved off whatever has one.
  tab.hover(css("h1"))
  wait(1s)
  (tab.stored(:local, "day"), tab.screen())
}

test "anywhere on the timeline, a double or triple click leaves the page as one click does" {
  set_time_limit(5m)
  (width, hours, count) = each((1400, "3 h", 2), (1400, "9 h", 3), (375, "1 h", 2))

  // These are the axis, a name, a chore's lane, two places among the page turns, and the sleep.
  (across, down) = each((0.9, 0.03), (0.1, 0.3), (0.5, 0.3), (0.45, 0.78), (0.95, 0.78), (0.8, 0.9))
  expect after_clicks(count, width, hours, across, down)
    == after_clicks(1, width, hours, across, down)
}

test "two quick clicks in different places both count, but a double tap that wobbles is one" {
  (by_finger, spell_count) = each((false, 5), (true, 4))
  tab = open_tab("/")
  wait(1s)
  down = tab.bounding_box(css(".lane.pages")).y + 5.0
  for across in [800.0, 810.0] {
    if by_finger {
      tab.finger_down(css("html"), across, down)
      tab.finger_up()
    } else {
      tab.point_at(css("html"), across, down)
      click_here(tab)
    }

    wait(200ms)
  }

  expect tab.count(css("#reading li")) == spell_count
}

fn along(tab: BrowserTab, share: F64) -> F64 { tab.bounding_box(slack_slider).width * share }

test "a swipe that starts on the slider just scrolls the page" {
  tab = open_phone()
  tab.finger_down(slack_slider, along(tab, 0.75), 12.0)
  top = tab.bounding_box(slack_slider).y
  tab.finger_move(slack_slider, along(tab, 0.75), -150.0)
  tab.finger_up()
  expect tab.bounding_box(slack_slider).y < top - 100.0
  expect tab.value(slack_slider) == "2" and figures(tab) == commuter_figures
  expect tab.is_disabled("Undo")
  tab.click("Redo")
  expect figures(tab) == "182 | 39 | 591.9 J | 33.8 days"
}

test "a swipe with two fingers doesn't set the slack either, whether or not the page scrolls" {
  tab = open_phone()
  tab.finger_down(slack_slider, along(tab, 0.75), 12.0)
  tab.finger_down(css("#loosener .plot"), 50.0, 50.0, finger: 2)
  tab.finger_move(slack_slider, along(tab, 0.75), -100.0)
  tab.finger_move(css("#loosener .plot"), 50.0, -60.0, finger: 2)
  tab.finger_up()
  tab.finger_up(finger: 2)
  expect tab.value(slack_slider) == "2" and timers(tab) == "204" and tab.is_enabled("Redo")
}

test "a tap or a sideways drag sets the slack, and is one step to undo" {
  (tab, is_drag) = (open_phone(), each(false, true))
  tab.finger_down(slack_slider, along(tab, if is_drag { 0.2 } else { 0.75 }), 12.0)
  if is_drag {
    tab.finger_move(slack_slider, along(tab, 0.75), 12.0)

    // The figures follow a drag, and don't wait for its end.
    expect timers(tab) == "137"
  }

  tab.finger_up()
  expect tab.value(slack_slider) == "8" and figures(tab) == "137 | 39 | 542.0 J | 36.9 days"
  tab.click("Undo")
  expect tab.value(slack_slider) == "2" and tab.is_disabled("Undo")
}

test "the mouse can click the slider, and at once drag it from there" {
  tab = open_example("A commuter's day")
  tab.point_at(slack_slider, along(tab, 0.71), 12.0)
  click_here(tab)
  expect timers(tab) == "137"
  tab.pointer_down()
  tab.point_at(slack_slider, along(tab, 0.71) - 18.0, 12.0)
  tab.pointer_up()
  expect text_of(tab, ".setting b") == "May be 7 min late"
}
