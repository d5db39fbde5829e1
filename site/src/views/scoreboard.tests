import test_tabs { css }
import ../helpers {
  choose_example, each_figure, figures, open_day, open_example, propose, search_status,
  slack_slider, text_of,
}
import ../rules/chores { Chore }
import ../rules/day { Day, Hardware }
import ../rules/samples { small_day }

with test_tabs

// Every 3 hours, the gauge forces three wakeups and the logs force one. The logs' other run and the
// sync join those. Left unshared, that's 24 + 16 + 8 wakeups.
test "an example's figures are shown beside those without sharing" {
  tab = open_example("Three timers")
  expect each_figure(tab)[..2] == ["32", "8"]
  expect tab.texts(css(".unshared"))[..2] == ["48 if none ran late", "8 if none ran late"]
}

// Unshared, the small day has 9 wakeups for 1.8 J and 2 radio starts for 10 J. Its chores and pages
// take 2.4 J. Six hibernations, two suspends and two dozes take 8.4 J to enter and 9.414 J to stay
// in.
test "the energy and battery life without sharing" {
  expect open_day().texts(css(".unshared"))[2..]
    == ["32.0 J if none ran late", "112.5 days if none ran late"]
}

// The extra wakeup at 09:00 costs 200 mJ. The five minutes from there to the first page turn are
// spent in suspend, for 660 mJ, where they were 30 mJ of a longer hibernation.
test "the figures say how the last change moved them" {
  tab = open_day()
  expect tab.count(css(".shift")) == 0
  tab.type(slack_slider, "0")
  expect text_of(tab, ".shift.danger") == "+1 | +830 mJ | −5.1"
  tab.click("Undo")
  expect text_of(tab, ".shift.success") == "−1 | −830 mJ | +5.1"
}

test "a radio start that's added is counted against the change, but another day isn't compared" {
  tab = open_day()
  tab.click("Choose Sync")
  tab.type(slack_slider, "10")
  expect text_of(tab, ".shift.danger").starts_with("+1 | +5.00 J")
  choose_example(tab, "Three timers")
  tab.click("Replace it")
  expect tab.count(css(".shift")) == 0
}

// Each minute has a wakeup, a radio start and 16 runs, at 1,000 J each. The page's JavaScript has
// to count that in microjoules.
test "the dearest chores that can be entered are still added up" {
  set_time_limit(120s)
  most = 1_000_000
  chores = List.filled_by(16, i => Chore {
    name: "Chore {i}",
    period: 1,
    slack: 0,
    needs_radio: true,
    work: most,
  })

  hardware = Hardware { ..small_day.hardware, wakeup: most, radio_start: most }
  tab = open_day(Day { chores, spells: [], hardware })
  expect figures(tab) == "1,440 | 1,440 | 25920432.0 J | 0.0 days"
}

test "a day that takes no energy has no limit to its battery life, and meets any target" {
  tab = open_example("A blank day")
  expect figures(tab) == "0 | 0 | 36.1 J | 554.1 days"
  tab.click("Edit costs")
  for depth in ["Doze", "Suspend", "Hibernate"] { tab.type("{depth} round trip", "0") }
  tab.type("Hibernate power", "0")
  tab.click("Save")
  expect figures(tab) == "0 | 0 | 0 J | no limit" and text_of(tab, ".shift") == "−36.1 J"
  propose(tab, "10000")
  expect search_status(tab)
    == "The target of 10,000 days is already met, at no limit. There's nothing to apply."
  expect not tab.is_visible("Apply the proposal")
}
