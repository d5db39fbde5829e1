import test_tabs { css }
import ../helpers { figures, open_day, text_of }
import ../rules/samples { late_day }

with test_tabs

test "the bill lists each use of energy, and the time at each depth" {
  tab = open_day()
  expect tab.texts(css("#bill .uses li")) == [
    "Waking up 1.20 J",
    "Starting the radio 5.00 J",
    "Doing chores 1.50 J",
    "Drawing pages 900 mJ",
    "Entering and leaving sleep 6.42 J",
    "Staying asleep 8.87 J",
  ]
  expect text_of(tab, "#bill .depths li")
    == "Idle 0 min | Doze 1 min | Suspend 0 min | Hibernate 23 h 59 min"
  expect tab.attribute(css("#bill .uses li:nth-child(2) rect"), "width") == "20.9%"
  expect tab.attribute(css("#bill .depth-hibernate rect"), "width") == "99.9%"
}

test "a wakeup at 24:30 is on today's bill, but the half hour before it isn't" {
  tab = open_day(late_day.with_slack(0, 35))
  expect tab.texts(css("#bill .uses li")) == [
    "Waking up 400 mJ",
    "Starting the radio 5.00 J",
    "Doing chores 980 mJ",
    "Drawing pages 300 mJ",
    "Entering and leaving sleep 2.52 J",
    "Staying asleep 8.64 J",
  ]
  expect text_of(tab, "#bill .depth-hibernate") == "Hibernate 24 h"
  expect figures(tab) == "1 | 1 | 17.8 J | 201.8 days"
}
