import test_tabs { css, open_tab }
import ../helpers {
  choose_example, choose_file, commuter_figures, each_figure, figures, form_problem, older_day,
  open_day, set_page_sleep, text_of,
}

with test_tabs

// At 3,060 mJ, hibernating ties with suspending over the 50 minutes after the first wakeup.
test "a dearer hibernation is given up as soon as the gap no longer repays it" {
  tab = open_day()
  tab.type("Time of day", "4200")
  for (round_trip, pays_from, chosen) in [
    ("3059", "49 min 59 s", "Hibernate 3.36 J"),
    ("3060", "50 min 1 s", "Suspend 3.36 J"),
  ] {
    tab.click("Edit costs")
    tab.type("Hibernate round trip", round_trip)
    expect text_of(tab, ".break-even") == "any gap | 11 s | 1 min 41 s | {pays_from}"
    tab.click("Save")
    expect text_of(tab, "#sleep .chosen") == chosen
  }
}

test "each cost goes to its own line of the bill" {
  tab = open_day()
  tab.click("Edit costs")
  tab.type("A wakeup (mJ)", "1000")
  tab.type("A radio start (mJ)", "70")
  tab.type("Drawing a page (mJ)", "1")
  tab.type("Battery (mWh)", "100")
  tab.click("Save")
  expect tab.texts(css("#bill .uses li"))[..4]
    == ["Waking up 6.00 J", "Starting the radio 70 mJ", "Doing chores 1.50 J", "Drawing pages 3 mJ"]
  expect each_figure(tab)[2..] == ["22.9 J", "15.7 days"]
}

test "figures that are missing or out of order aren't saved" {
  tab = open_day()
  tab.click("Edit costs")
  tab.type("Suspend power", "4000")
  expect text_of(tab, ".break-even") == "– | – | – | –"
  tab.click("Save")
  expect form_problem(tab)
    == "Suspend has to draw less power than Doze, and cost at least as much to enter and leave."
  tab.type("Suspend power", "")
  tab.click("Save")
  expect form_problem(tab) == "Fill in every field."

  tab.press("escape")
  expect tab.is_disabled("Undo")
  tab.click("Edit costs")
  expect tab.value("Suspend power") == "1000"
}

test "the commuter's day opens on Automatic, as does an older one, and Doze costs a little more" {
  tab = open_tab("/")
  if each(false, true) {
    tab.store(:local, "day", older_day)
    tab.reload()
  }

  expect figures(tab) == commuter_figures
  tab.click("Edit costs")
  expect tab.texts(css("dialog option")) == ["Automatic", "Idle", "Doze", "Suspend"]
  expect tab.value("Sleep between pages") == "automatic"
  tab.type("Sleep between pages", "Doze")
  tab.click("Save")
  expect figures(tab) == "204 | 39 | 611.7 J | 32.7 days"
  expect text_of(tab, "#bill .depth-doze") == "Doze 1 h 7 min 25 s"
}

test "idling between pages shows in every figure, and is one step to undo" {
  tab = open_tab("/")
  set_page_sleep(tab, "Idle")
  expect figures(tab) == "204 | 39 | 696.5 J | 28.7 days"
  expect tab.texts(css(".unshared"))[2] == "929.1 J if none ran late"
  expect tab.texts(css("#bill .depths li"))[..2] == ["Idle 1 h 7 min 25 s", "Doze 0 min"]

  tab.click("Undo")
  expect figures(tab) == commuter_figures
  expect tab.is_disabled("Undo")
  tab.click("Edit costs")
  expect tab.value("Sleep between pages") == "automatic"
}

test "the sleep between pages survives a reload, and a trip through a file" {
  tab = open_tab("/")
  set_page_sleep(tab, "Idle")
  tab.reload()
  expect figures(tab) == "204 | 39 | 696.5 J | 28.7 days"
  tab.click("Save this day to a file")
  text = tab.downloads()[0].text()
  choose_example(tab, "A blank day")
  tab.click("Replace it")
  choose_file(tab, text)
  expect figures(tab) == "204 | 39 | 696.5 J | 28.7 days"
  tab.click("Edit costs")
  expect tab.value("Sleep between pages") == "idle"
}
