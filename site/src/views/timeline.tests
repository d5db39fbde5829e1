import json
import test_tabs { BrowserTab, becomes_true, css, open_blank_tab, open_tab, wait }
import ../helpers { figures, open_day, open_example, position, text_of }
import ../rules/chores { Chore }
import ../rules/day { Day }
import ../rules/examples { Example }
import ../rules/reading { Spell }
import ../rules/samples { day_of, hourly_day, late_day, small_day, with_page_sleep }

with test_tabs

// Reads a coordinate back as minutes, in a plan that ends at midnight.
fn minutes(tab: BrowserTab, selector: Str, name: Str) -> Int {
  text = tab.attribute(css(selector), name) else panic("{selector} has no {name}")
  share = text.replace("%", "").to_float() else panic("{text} isn't a percentage")
  (share * 14.4).round().to_int_clamped(-9999, 9999)
}

fn window(tab: BrowserTab, run: Str) -> (Int, Int, Int) {
  opens = minutes(tab, "{run} rect", "x")
  (opens, minutes(tab, "{run} circle", "cx"), opens + minutes(tab, "{run} rect", "width"))
}

test "each window is drawn from its due time to its deadline, with a dot where it runs" {
  tab = open_example("Three timers")
  tab.type("Time of day", "7800")
  expect position(tab) == "02:10 Wakeup 4 of 32"
  expect window(tab, "[data-chore='0'] .forcing") == (120, 130, 130)
  expect window(tab, "[data-chore='1'] .joining") == (110, 130, 135)
  expect window(tab, "[data-chore='2'] .joining.radio") == (40, 130, 140)
  expect minutes(tab, "[data-chore='1'] .joining line", "x1") == 135
  expect minutes(tab, ".wakeups .now", "x1") == 130
  expect (minutes(tab, ".sleep .now", "x"), minutes(tab, ".sleep .now", "width")) == (130, 60)
  expect tab.count(css(".run.done")) == 3

  tab.click("Previous wakeup")
  expect window(tab, ".waiting") == (40, 130, 140)
}

test "a deeper sleep hangs lower" {
  tab = open_example("A commuter's day")
  tab.type("Time of day", "28200")
  expect tab.attribute(css(".sleep .now"), "height") == "30"
  expect minutes(tab, ".pages .now", "cx") == 470
  expect tab.count(css(".pages circle")) == 24
  tab.click("Previous wakeup")
  expect tab.attribute(css(".sleep .now"), "height") == "45"
}

test "the present wakeup stays in the frame at each zoom, and a click seeks" {
  tab = open_example("Three timers")
  for zoom in ["1 h", "3 h", "9 h"] {
    for time in ["0", "43000", "86400"] {
      tab.click(zoom)
      tab.type("Time of day", time)
      expect becomes_true(2s, () => is_in_frame(tab, ".forcing circle"))
    }
  }

  tab.click(css("[data-chore='1'] .run:last-of-type rect"))
  expect position(tab) == "23:10 Wakeup 32 of 32"
  tab.click(css("[data-chore='1'] .run:nth-last-of-type(2) circle"))
  expect position(tab) == "21:45 Wakeup 30 of 32"
}

test "the first zoom goes by the window's width, and stays when that changes" {
  (first_width, later_width, hours) = each((599, 1400, "1 h"), (600, 375, "3 h"))
  tab = open_blank_tab()
  tab.resize(first_width, 900)
  tab.visit("/")
  expect text_of(tab, ".segmented [aria-pressed=true]") == hours
  tab.resize(later_width, 900)
  expect text_of(tab, ".segmented [aria-pressed=true]") == hours
}

test "a wakeup after midnight is in the frame too" {
  tab = open_day(late_day.with_slack(0, 35))
  tab.type("Time of day", "88200")
  expect becomes_true(2s, () => is_in_frame(tab, ".forcing circle"))
  expect tab.attribute(css(".run.forcing"), "data-tip")
    == "Due 23:58, deadline 24:30, runs at 24:30"
}

fn is_in_frame(tab: BrowserTab, selector: Str) -> Bool {
  (box, mark) = (tab.bounding_box(css(".frame")), tab.bounding_box(css(selector)))
  box.x < mark.x and mark.x + mark.width < box.x + box.width
}

test "the axis, the gaps and the tooltips give the right times" {
  tab = open_example("Three timers")
  tab.type("Time of day", "4200")
  wait(1s)

  // The edge would cut 00:00.
  expect tab.texts(css(".axis span"))[..3] == ["00:30", "01:00", "01:30"]
  (strip, label) = (tab.bounding_box(css(".strip")), tab.bounding_box(css("span", text: "01:00")))
  expect ((label.x + label.width / 2.0 - strip.x) / strip.width * 1440.0).round() == 60.0
  expect tab.attribute(css(".run.waiting"), "data-tip")
    == "Due 00:40, deadline 02:20, runs at 02:10"

  gap = ".sleep rect:nth-of-type(3)"
  expect (minutes(tab, gap, "x"), minutes(tab, gap, "width")) == (45, 25)
  expect tab.attribute(css(gap), "data-tip") == "Hibernate for 25 min"
  expect tab.attribute(css(gap), "height") == "60"
}

test "a long name is shown in full, and each lane stays beside its name" {
  var day = small_day
  day.chores[0].name = "Rotate and compress the diagnostic logs, and then upload them"
  day.chores[2].name = "W".repeat(120)
  tab = open_day(day)
  tab.resize(each(360, 1400), 800)
  (names, lanes) = (tab.bounding_boxes(css(".name")), tab.bounding_boxes(css(".lane")))
  expect names.size == 5 and lanes.size == 5
  for i, text in tab.bounding_boxes(css(".name span")) {
    expect names[i].y == lanes[i].y and names[i].height == lanes[i].height
    expect text.height <= names[i].height and text.width <= names[i].width
    expect not tab.overflows_horizontally(css(".name:nth-child({i + 1}) span"))
  }

  expect lanes[1].height == 26.0 and lanes[2].height > 26.0
  expect tab.bounding_box(css(".names .depths")).y == tab.bounding_box(css(".sleep")).y
}

pub const commuter = Example.commuter.day()

// 300 pages, 20 s apart, from 08:00.
pub const long_read = Day { ..hourly_day, spells: [Spell { start: 28_800, pages: 300, pace: 20 }] }

// The most pages that a day can have, at several paces, among the most frequent timers.
pub const crowded_day = Day {
  ..day_of([Chore { name: "Tick", period: 1, slack: 0 }]),
  spells: [
    Spell { start: 24_000, pages: 500, pace: 7 },
    Spell { start: 28_800, pages: 500, pace: 1 },
    Spell { start: 30_000, pages: 500, pace: 3 },
    Spell { start: 32_000, pages: 500, pace: 37 },
  ],
}

test "the figures of a long spell of quick pages" {
  expect figures(open_day(long_read)) == "22 | 0 | 302.9 J | 66.0 days"
  expect figures(open_day(with_page_sleep(long_read, :idle))).contains("| 416.6 J |")
}

// Takes a picture for test/timeline_pixels.mjs, since a test here can't read one. Returns where
// things are in it, and what the plan has.
pub fn picture(name: Str, day: Day, width: Int, hours: Str, time: Int) -> Text {
  tab = open_day(day)
  tab.resize(width, 1400)
  tab.click(hours)
  tab.type("Time of day", "{time}")
  wait(1s)
  tab.screenshot(name)

  plan = day.plan()
  boxes = [".frame", ".sleep", ".sleep .now", ".lane.pages", ".key.page", ".depths div"].flat_map(
    selector => tab.bounding_boxes(css(selector)).map(box => (box.x, box.y, box.width, box.height))
  )
  gaps = plan.gaps.map(gap => (gap.from, gap.to, Int(gap.depth)))
  turns = plan.wakeups.filter(wakeup => not wakeup.is_timer()).map(wakeup => wakeup.time)
  json.encode((boxes, gaps, turns))
}

// The time labels that show in the frame. It fails if the frame's edge cuts one.
fn whole_labels(tab: BrowserTab) -> List<Text> {
  wait(1s)
  (edges, labels) = (tab.bounding_box(css(".frame")), tab.texts(css(".axis span")))
  var whole = List<Text>()
  for i, box in tab.bounding_boxes(css(".axis span")) {
    if not box.overlaps(edges) { continue }
    expect edges.x <= box.x and box.x + box.width <= edges.x + edges.width
    whole.push(labels[i])
  }

  whole
}

test "a time label that the edge would cut is left out" {
  tab = open_tab("/")
  tab.resize(1400, 900)
  tab.click("Go to 17:40")
  expect whole_labels(tab) == ["17:00", "17:30", "18:00", "18:30", "19:00"]
}

// The day has a wakeup each minute, so a label comes to rest at each distance from the edges.
test "at any width, zoom and time, each time label is whole or absent, and some are there" {
  set_time_limit(5m)
  tab = open_day(day_of([Chore { name: "Tick", period: 1, slack: 0 }]))
  tab.resize(each(320, 700, 1400), 900)
  tab.set_reduced_motion(true)
  tab.set_frame_rate(4)
  choice = each(Zoom.all)
  tab.click(choice.label)
  for time in [0, 86_400] + List.filled_by(20, i => 43_200 + i * choice.tick / 10) {
    tab.type("Time of day", "{time}")
    expect not whole_labels(tab).is_empty()
  }
}
