import json
import test_tabs { BrowserTab, css, open_blank_tab, open_tab }
import ./rules/samples { small_day }
import ./rules/setup { Setup }

pub fn open_example(label: Str) -> BrowserTab {
  tab = open_tab("/")
  tab.click("Examples")
  tab.click(label)
  tab
}

pub fn text_of(tab: BrowserTab, selector: Str) -> Text { tab.texts(css(selector)).join(" | ") }

pub fn position(tab: BrowserTab) -> Text { text_of(tab, ".position") }

pub fn path(tab: BrowserTab, selector: Str) -> Text { tab.attribute(css(selector), "d") else "" }

pub fn open_day(day: Setup = small_day) -> BrowserTab {
  tab = open_tab("/")
  tab.store(:local, "day", json.encode(day))
  tab.reload()
  tab
}

// The commuter's day on a phone, with a change to redo.
pub fn open_phone() -> BrowserTab {
  tab = open_blank_tab()
  tab.add_touch_screen()
  tab.resize(375, 667)
  tab.visit("/")
  tab.click("3 min saves 22")
  tab.click("Undo")
  tab
}

pub fn set_page_sleep(tab: BrowserTab, label: Str) {
  tab.click("Edit costs")
  tab.type("Sleep between pages", label)
  tab.click("Save")
}

pub fn timers(tab: BrowserTab) -> Text { tab.texts(css(".scoreboard strong"))[0] }

// The timers, radio starts, energy and battery life.
pub fn figures(tab: BrowserTab) -> Text { text_of(tab, ".scoreboard strong") }

// Clicks wherever the pointer is, whatever has come to be under it.
pub fn click_here(tab: BrowserTab) {
  tab.pointer_down()
  tab.pointer_up()
}

// The chore table's rows, without their buttons.
pub fn chore_rows(tab: BrowserTab) -> List<Text> {
  tab.texts(css("#chores tbody td:nth-child(-n+7)")).chunks(7).map(cells => cells.join(", "))
}

// A percentage in an element's style, to one decimal place.
pub fn style_percent(tab: BrowserTab, selector: Str, property: Str) -> Text {
  style = tab.attribute(css(selector), "style") else ""
  value = style.cut_text("{property}:").1 else panic("{selector} has no {property}")
  (value.cut('%').0.trim().to_float() else panic("{value} isn't a percentage")).to_fixed(1)
}
