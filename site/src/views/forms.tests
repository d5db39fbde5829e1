import json
import test_tabs { css, role }
import ../helpers { click_here, open_day }
import ../rules/samples { small_day }

with test_tabs

test "a stray click beside a form keeps what was typed, and Escape still cancels it" {
  tab = open_day()
  for (button, field) in [("Add a chore", "Name"), ("Edit costs", "A wakeup (mJ)")] {
    tab.click(button)
    tab.type(field, "777")
    tab.point_at(css("dialog"), -100.0, 5.0)
    click_here(tab)
    expect tab.count(css("dialog")) == 1 and tab.value(field) == "777"
    tab.press("escape")
    expect tab.count(css("dialog")) == 0 and tab.is_disabled("Undo")
  }
}

test "a whole-number field says what it wants, and keeps what was typed" {
  (opener, field, name, range) = each(
    ("Edit Log", "Every (minutes)", "Every", "1 to 1,440"),
    ("Edit Log", "May be late (minutes)", "May be late", "0 to 1,439"),
    ("Edit Log", "Energy a run (mJ)", "Energy a run", "0 to 1,000,000"),
    ("Edit Log", "Most slack (minutes)", "Most slack", "0 to 1,439"),
    ("Edit costs", "A wakeup (mJ)", "A wakeup", "0 to 1,000,000"),
    ("Edit costs", "A radio start (mJ)", "A radio start", "0 to 1,000,000"),
    ("Edit costs", "Drawing a page (mJ)", "Drawing a page", "0 to 1,000,000"),
    ("Edit costs", "Battery (mWh)", "Battery", "1 to 1,000,000"),
    ("Edit costs", "Doze power", "Doze power", "0 to 10,000,000"),
    ("Edit costs", "Doze round trip", "Doze round trip", "0 to 1,000,000"),
    ("", "Pages", "Pages", "1 to 500"),
    ("", "Pace (s)", "Pace", "1 to 3,600"),
  )

  tab = open_day()
  if opener != "" { tab.click(opener) }
  for typed in ["0.5", "-1", "ten"] {
    tab.type(field, typed)
    expect tab.count(role(:alert)) == 0
    tab.click(if opener == "" { "Add page turns" } else { "Save" })
    expect tab.texts(role(:alert)) == ["“{name}” takes a whole number from {range}."]
    expect tab.value(field) == typed
  }

  expect tab.stored(:local, "day") == json.encode(small_day)
}
