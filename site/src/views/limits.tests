import test_tabs { css, open_tab }

with test_tabs

test "each chore's limits are listed, and lead to its form" {
  tab = open_tab("/")
  expect tab.texts(css("#limits small"))[..2]
    == ["Slack up to 8 min · First due 00:00 to 00:11", "Left alone"]
  tab.click("Set the limits of Cover clock")
  tab.type("Most slack (minutes)", "0")
  tab.click("Save")
  expect tab.texts(css("#limits small"))[1] == "Slack up to 0 min"
}
