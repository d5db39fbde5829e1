import test_tabs { wait }
import ./helpers { choose_example, open_example, position }

with test_tabs

test "the buttons step through the wakeups, and stop at each end" {
  tab = open_example("Three timers")
  tab.click("Rewind to the start")
  expect position(tab) == "00:00 Start of the day" and tab.is_disabled("Previous wakeup")
  tab.click("Next wakeup")
  tab.click("Next wakeup")
  expect position(tab) == "00:45 Wakeup 2 of 32"
  tab.click("Previous wakeup")
  expect position(tab) == "00:10 Wakeup 1 of 32"
  tab.type("Time of day", "86400")
  expect position(tab) == "23:10 Wakeup 32 of 32" and tab.is_disabled("Next wakeup")
}

test "playing stops at the last wakeup, and then starts over" {
  tab = open_example("Three timers")
  tab.click("Play")
  wait(1m)
  expect position(tab) == "23:10 Wakeup 32 of 32"
  tab.click("Play")
  wait(2s)
  expect position(tab) == "00:45 Wakeup 2 of 32"
}

test "a step by hand pauses the playing" {
  tab = open_example("Three timers")
  tab.click("Rewind to the start")
  tab.click("Play")
  tab.click("Next wakeup")
  wait(5s)
  expect position(tab) == "00:10 Wakeup 1 of 32" and tab.is_visible("Play")
}

test "a day that's emptied while it plays has nowhere to go" {
  tab = open_example("Three timers")
  tab.click("Play")
  choose_example(tab, "A blank day")
  wait(2s)
  expect position(tab) == "00:00 Start of the day"
  expect tab.is_disabled("Play") and tab.is_disabled("Next wakeup")
}
