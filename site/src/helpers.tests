// What the page's tests share. The days that they use are in rules/samples.tests.
import json
import test_tabs { BrowserTab, becomes_true, css, open_blank_tab, open_tab, wait }
import ./rules/day { Day }
import ./rules/samples { small_day }

pub const slack_slider = "Minutes that it may be late"
pub const commuter_figures = "204 | 39 | 610.9 J | 32.7 days"
pub const outdated_status = "The day has changed, so that search no longer applies. Search again."

// The commuter's day, as the page saved it before it had limits or a sleep between pages.
pub const older_day: Str = embed "golden/commuter_without_limits.json"

pub fn open_day(day: Day = small_day) -> BrowserTab {
  tab = open_tab("/")
  tab.store(:local, "day", json.encode(day))
  tab.reload()
  tab
}

pub fn open_example(label: Str) -> BrowserTab {
  tab = open_tab("/")
  choose_example(tab, label)
  tab
}

// The commuter's day on a phone, with a change to redo.
pub fn open_phone() -> BrowserTab {
  tab = open_blank_tab()
  tab.add_touch_screen()
  tab.resize(375, 667)
  tab.visit("/")
  tab.click("3 min saves 22")
  tab.click("Undo")
  tab
}

pub fn choose_example(tab: BrowserTab, label: Str) {
  tab.click("Examples")
  tab.click(label)
}

pub fn choose_file(tab: BrowserTab, text: Str) {
  tab.add_file("mine.json", "application/json", text.bytes)
  tab.type(css("input[type=file]"), "mine.json")
}

pub fn set_page_sleep(tab: BrowserTab, label: Str) {
  tab.click("Edit costs")
  tab.type("Sleep between pages", label)
  tab.click("Save")
}

pub fn suggest(tab: BrowserTab) {
  tab.click("Suggest changes")
  expect becomes_true(1m, () => not tab.is_visible("Stop"))
}

pub fn propose(tab: BrowserTab, days: Str) {
  tab.type("Target life (days)", days)
  tab.click("Propose steps")
  expect becomes_true(1m, () => not tab.is_visible("Stop"))
}

// Clicks wherever the pointer is, whatever has come to be under it.
pub fn click_here(tab: BrowserTab) {
  tab.pointer_down()
  tab.pointer_up()
}

// The lane's dots are 13 px down.
pub fn click_lane_at(tab: BrowserTab, minutes: F64, y: F64 = 5.0, last_minute: F64 = 1440.0) {
  wait(1s)
  lane = tab.bounding_box(css(".lane.pages"))
  tab.point_at(css(".lane.pages"), lane.width * minutes / last_minute, y)
  click_here(tab)
}

pub fn stored_day(tab: BrowserTab) -> Day {
  json.decode<Day>(tab.stored(:local, "day") else panic("no day is stored"))
}

pub fn text_of(tab: BrowserTab, selector: Str) -> Text { tab.texts(css(selector)).join(" | ") }

// The timers, radio starts, energy and battery life.
pub fn each_figure(tab: BrowserTab) -> List<Text> { tab.texts(css(".scoreboard strong")) }

pub fn figures(tab: BrowserTab) -> Text { each_figure(tab).join(" | ") }
pub fn timers(tab: BrowserTab) -> Text { each_figure(tab)[0] }
pub fn position(tab: BrowserTab) -> Text { text_of(tab, ".position") }
pub fn form_problem(tab: BrowserTab) -> Text { text_of(tab, "dialog [role=alert]") }

// Each table has seven columns, and then its buttons.
fn rows_in(tab: BrowserTab, section: Str) -> List<Text> {
  tab.texts(css("{section} tbody td:nth-child(-n+7)")).chunks(7).map(cells => cells.join(", "))
}

pub fn chore_rows(tab: BrowserTab) -> List<Text> { rows_in(tab, "#chores") }
pub fn search_rows(tab: BrowserTab) -> List<Text> { rows_in(tab, "#search") }

pub fn search_status(tab: BrowserTab) -> Text { text_of(tab, "#search > [role=status]") }

pub fn path(tab: BrowserTab, selector: Str) -> Text { tab.attribute(css(selector), "d") else "" }

// A percentage in an element's style, to one decimal place.
pub fn style_percent(tab: BrowserTab, selector: Str, property: Str) -> Text {
  style = tab.attribute(css(selector), "style") else ""
  value = style.cut_text("{property}:").1 else panic("{selector} has no {property}")
  (value.cut('%').0.trim().to_float() else panic("{value} isn't a percentage")).to_fixed(1)
}
