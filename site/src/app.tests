import test_tabs { css, open_tab }

with test_tabs

// Every 3 hours, the gauge forces three wakeups and the logs force one. The logs' other run and the
// sync join those. Left unshared, that's 24 + 16 + 8 wakeups.
test "an example's figures are shown beside those without sharing" {
  tab = open_tab("/")
  tab.click("Examples")
  tab.click("Three timers")
  expect tab.texts(css(".scoreboard strong"))[..2] == ["32", "8"]
  expect tab.texts(css(".unshared"))[..2] == ["48 if none ran late", "8 if none ran late"]
}
