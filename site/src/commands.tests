import test_tabs { css, role, wait }
import ./helpers { open_day, position, slack_slider }

with test_tabs

test "the keys step, rewind and play" {
  tab = open_day()
  tab.press("r")
  tab.press("left")
  expect position(tab) == "00:00 Start of the day"
  tab.press("right")
  tab.press("right")
  tab.press("left")
  expect position(tab) == "01:10 Wakeup 1 of 6"
  tab.press("p")
  wait(1s)
  tab.press("p")
  wait(5s)
  expect position(tab) == "02:00 Wakeup 2 of 6"
}

test "the arrows move the slack slider when it has the focus, and the keys undo that" {
  tab = open_day()
  tab.type("Time of day", "7200")
  tab.press_in(slack_slider, "left")
  expect tab.value(slack_slider) == "9" and position(tab) == "02:00 Wakeup 2 of 6"
  tab.press_in(slack_slider, "ctrl+z")
  expect tab.value(slack_slider) == "10"
  tab.press_in(slack_slider, "ctrl+shift+z")
  expect tab.value(slack_slider) == "9"
}

test "the arrows step by wakeups on the day's strip, and are left alone in a field" {
  tab = open_day()
  tab.type("Time of day", "7200")
  tab.press_in("Time of day", "left")
  expect position(tab) == "01:10 Wakeup 1 of 6"
  tab.press_in("Pages", "right")
  tab.press_in("From", "right")
  expect position(tab) == "01:10 Wakeup 1 of 6"
}

test "the help opens and closes" {
  tab = open_day()
  tab.press("?")
  expect tab.is_visible("Play or pause")
  tab.click("Close")
  expect not tab.is_visible("Play or pause")
  tab.click("How it works")
  expect tab.is_visible("Play or pause")
}

test "the keyboard can find out what the badge beside a figure means" {
  tab = open_day()
  tab.type(slack_slider, "0")
  tab.press_in("Examples", "tab")
  wait(1s)
  expect tab.texts(role(:tooltip)) == ["The effect of your last change"]
}

// The timeline's own tooltips say nothing that stepping through the cards doesn't.
test "Tab reaches every tooltip outside the timeline" {
  tab = open_day()
  tab.type(slack_slider, "0")
  expect tab.texts(css("[data-tip]:not(.frame *, button, [tabindex='0'])")) == []
}
