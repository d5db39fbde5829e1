import test_tabs { BrowserTab, css, open_tab }
import ../helpers {
  choose_file, chore_rows, commuter_figures, figures, form_problem, open_day, open_example,
  stored_day, text_of, timers,
}

with test_tabs

fn problem_on_saving(tab: BrowserTab) -> Text {
  tab.click("Save")
  form_problem(tab)
}

test "a new chore is planned, listed and ready to loosen" {
  tab = open_example("A blank day")
  tab.click("Add the first chore")
  tab.type("Name", "  Ping ")
  tab.type("Every (minutes)", "300")
  tab.type("May be late (minutes)", "20")
  tab.type("First due", "10:00")
  tab.click("Needs the radio")
  tab.click("Save")
  expect chore_rows(tab) == ["Ping, 5 h, 20 min, 3, 3, 3, 3"]
  expect text_of(tab, "#deadline li") == "Ping by 10:20 | Ping by 15:20 | Ping by 20:20"
  expect tab.value("Chore to loosen") == "Ping"
}

test "a chore can be renamed and changed in place" {
  tab = open_day()
  tab.click("Edit Mail")
  expect tab.value("First due") == "02:00" and tab.is_checked("Needs the radio")
  tab.type("Name", "Post")
  tab.type("First due", "01:10")
  tab.click("Save")
  expect timers(tab) == "2"
  expect text_of(tab, ".names button") == "Log | Clock | Sync | Post"
}

test "each mistake is explained, and leaves the form as it was" {
  tab = open_day()
  tab.click("Add a chore")
  expect problem_on_saving(tab) == "Give the chore a short name."
  tab.type("Name", "clock")
  expect problem_on_saving(tab) == "Another chore has that name."
  tab.type("Name", "Ping")
  tab.type("May be late (minutes)", "30")
  expect problem_on_saving(tab)
    == "It has to start before it's due again, so it can be up to 29 min late."
  tab.type("Every (minutes)", "")
  expect problem_on_saving(tab) == "Fill in every field."
  tab.type("Every (minutes)", "0")
  tab.click("Save")
  expect tab.value("Name") == "Ping"

  tab.click("Cancel")
  expect tab.is_disabled("Undo")
  tab.click("Add a chore")
  expect tab.value("Name") == ""
}

test "a name can have 120 bytes, and no more" {
  (letter, most) = each(("W", 120), ("é", 60))
  tab = open_tab("/")
  tab.click("Edit Flush logs")
  tab.type("Name", letter.repeat(most + 1))
  expect problem_on_saving(tab) == "Give the chore a short name."
  tab.type("Name", letter.repeat(most))
  tab.click("Save")
  expect tab.count(css("dialog")) == 0 and figures(tab) == commuter_figures
  expect stored_day(tab).chores[4].name == letter.repeat(most)
}

test "deleting the chore that's being loosened saves what the table said, and can be undone" {
  tab = open_day()
  tab.click("Choose Mail")
  tab.click("Edit Mail")
  tab.click("Delete")
  expect timers(tab) == "2" and tab.value("Chore to loosen") == "Clock"
  tab.click("Undo")
  expect timers(tab) == "3"
}

fn type_limits(tab: BrowserTab, limits: [Str]) {
  for i, field in limit_fields { tab.type(field, limits[i]) }
}

const limit_fields: List<Text> = ["Most slack (minutes)", "Earliest first due", "Latest first due"]

fn saved_limits(tab: BrowserTab) -> List<Text> {
  tab.click("Edit Flush logs")
  limits = limit_fields.map(field => tab.value(field))
  tab.click("Cancel")
  limits
}

test "limits that make no sense are refused, and the form says why" {
  tab = open_tab("/")
  tab.click("Edit Flush logs")
  half_filled = "Give both the earliest and the latest first due, or leave both blank."
  for (most, earliest, latest, reason) in [
    ("60", "", "", "The most slack has to be below the period, so it can be up to 59 min."),
    ("", "00:30", "00:10", "The earliest first due can't be after the latest."),
    ("", "00:30", "", half_filled),
    ("", "", "00:10", half_filled),
  ] {
    type_limits(tab, [most, earliest, latest])
    expect problem_on_saving(tab) == reason
  }

  type_limits(tab, ["59", "", ""])
  tab.type("May be late (minutes)", "5")
  tab.type("Every (minutes)", "30")
  expect problem_on_saving(tab)
    == "The most slack has to be below the period, so it can be up to 29 min."
  tab.click("Cancel")
  expect tab.is_disabled("Undo")
}

// The chore's own slack is 40, and it's first due at 00:25, so it's outside some of these.
test "limits survive a reload, and a trip through a file" {
  limits: List<Text> = each(["0", "00:10", "00:10"], ["59", "", ""], ["", "00:00", "23:59"])
  tab = open_tab("/")
  tab.click("Edit Flush logs")
  type_limits(tab, limits.map(limit => limit[..]))
  tab.click("Save")
  tab.reload()
  expect saved_limits(tab) == limits

  tab.click("Save this day to a file")
  other = open_tab("/", browser: "another")
  choose_file(other, tab.downloads()[0].text())
  expect saved_limits(other) == limits
}

test "limits are cleared by one button" {
  tab = open_tab("/")
  expect saved_limits(tab) == ["40", "00:00", "00:59"]
  tab.click("Edit Flush logs")
  tab.click("Clear the limits")
  tab.click("Save")
  expect saved_limits(tab) == ["", "", ""]
}
