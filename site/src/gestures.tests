// A gesture that's meant for one thing mustn't work whatever else it happens to land on.
import test_tabs { BrowserTab, becomes_true, css, wait }
import ./helpers { click_here, open_phone, slack_slider }

with test_tabs

// Scrolls the page until the target's top is this far down the window.
fn scroll_until(tab: BrowserTab, target: Str, top: F64) {
  tab.hover(css("h1"))
  tab.scroll_by(css("h1"), 0.0, tab.bounding_box(target).y - top)
  wait(1s)
}

test "wherever a swipe starts, scrolling leaves the page as it was" {
  set_time_limit(5m)
  target = each(slack_slider, "Time of day", css(".frame"), "11 min saves 89", "Add page turns")

  // The page has something to redo, and a search's results.
  tab = open_phone()
  tab.set_frame_rate(10)
  tab.click("Suggest changes")
  expect becomes_true(60s, () => tab.has_text(css("#savings"), "that change alone"))
  before = (tab.stored(:local, "day"), tab.screen())

  // Each is where the finger lands, how far it wobbles sideways, and then where it goes.
  for (share, wobble, across, down) in [
    (0.75, 0.0, 0.0, -100.0),
    (0.05, 0.0, 0.0, 100.0),
    (0.2, 0.0, 0.0, -100.0),
    (0.5, 10.0, 10.0, -100.0),
    (0.9, 0.0, -90.0, 100.0),
    (0.5, 0.0, 95.0, -100.0),
  ] {
    scroll_until(tab, target, 200.0)
    (x, y) = (tab.bounding_box(target).width * share, 12.0)
    tab.finger_down(target, x, y)
    top = tab.bounding_box(target).y
    if wobble != 0.0 { tab.finger_move(target, x + wobble, y) }
    tab.finger_move(target, x + across, y + down)
    tab.finger_up()
    wait(1s)
    expect tab.bounding_box(target).y != top
    expect (tab.stored(:local, "day"), tab.screen()) == before
  }
}

// Clicks or taps a point of the window, which is within the target.
fn press_at(tab: BrowserTab, target: Str, x: F64, y: F64, by_finger: Bool) {
  box = tab.bounding_box(target)
  if by_finger {
    tab.finger_down(target, x - box.x, y - box.y)
    tab.finger_up()
  } else {
    tab.point_at(target, x - box.x, y - box.y)
    click_here(tab)
  }
}

// Opens the form without scrolling the page, and returns where the middle of its Save is.
fn open_costs(tab: BrowserTab) -> (F64, F64) {
  tab.fire_event("Edit costs", "click")
  wait(1s)
  tab.hover("Save")
  box = tab.bounding_box("Save")
  (box.x + box.width / 2.0, box.y + box.height / 2.0)
}

test "a double click that closes a form doesn't work what was behind it" {
  set_time_limit(5m)
  target = each(slack_slider, css(".lane.pages"), "11 min saves 89", "Add page turns")
  by_finger = each(false, true)

  // This finds where Save will be, and puts the target there.
  tab = open_phone()
  tab.set_frame_rate(10)
  (x, y) = open_costs(tab)
  tab.press("escape")
  scroll_until(tab, target, y - 10.0)
  before = (tab.stored(:local, "day"), tab.screen())

  expect open_costs(tab) == (x, y)
  if by_finger {
    press_at(tab, "Save", x, y, by_finger)
    wait(150ms)
    press_at(tab, target, x, y, by_finger)
  } else {
    tab.double_click("Save")
  }

  expect (tab.stored(:local, "day"), tab.screen()) == before

  // A click of its own, in the same place, does work it.
  wait(1s)
  press_at(tab, target, x, y, by_finger)
  expect (tab.stored(:local, "day"), tab.screen()) != before
}
