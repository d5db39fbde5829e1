// The sleep between pages, with the examples' costs.
import ./clock { hour, minute, time_text }
import ./energy { energy_text }
import ./samples { day_of, with_page_sleep }
import ./search { totals_of }

const noon = 12 * hour

fn reading_day(spells: [Spell], setting: PageSleep, chores: [Chore] = []) -> Day {
  with_page_sleep(Day { ..day_of(chores), spells }, setting)
}

// When each gap begins, and its depth.
fn sleeps(day: Day) -> Text {
  day.plan().gaps.map(gap => "{time_text(gap.from)} {gap.depth.name}").join(", ")
}

fn energy_of(day: Day) -> Int { totals_of(day).energy }

test "the gaps between four slow pages follow the setting, and those around them don't" {
  (setting, depth, energy) = each(
    (PageSleep.automatic, "hibernate", 44_260_000),
    (PageSleep.suspend, "suspend", 44_740_000),
    (PageSleep.doze, "doze", 53_620_000),
    (PageSleep.idle, "idle", 93_040_000),
  )

  day = reading_day([Spell { start: noon, pages: 4, pace: 600 }], setting)
  expect sleeps(day)
    == "00:00 hibernate, 12:00 {depth}, 12:10 {depth}, 12:20 {depth}, 12:30 hibernate"
  expect energy_of(day) == energy
  expect energy_text(day.hardware.sleep.cost(:suspend, 600)) == "1.90 J"
}

test "a timer during a spell makes two gaps between pages" {
  (setting, depth, energy) =
    each((PageSleep.suspend, "suspend", 43_490_000), (PageSleep.automatic, "hibernate", 41_910_000))

  chore = Chore { name: "Daily", period: 1440, slack: 0, first_due: 730 }
  day = reading_day([Spell { start: noon, pages: 2, pace: 1800 }], setting, chores: [chore])
  expect sleeps(day) == "00:00 hibernate, 12:00 {depth}, 12:10 {depth}, 12:30 hibernate"
  expect energy_of(day) == energy and totals_of(day).timers == 1
}

test "the gap between two spells isn't between pages, unless a third spell covers it" {
  var day =
    reading_day([0, 30].map(at => Spell { start: noon + at * minute, pages: 2, pace: 600 }), :doze)
  expect sleeps(day) == "00:00 hibernate, 12:00 doze, 12:10 hibernate, 12:30 doze, 12:40 hibernate"
  expect energy_text(energy_of(day)) == "50.5 J"

  day.spells.push(Spell { start: noon + 5 * minute, pages: 2, pace: 1800 })
  expect sleeps(day)
    == "00:00 hibernate, 12:00 doze, 12:05 doze, 12:10 doze, 12:30 doze, 12:35 doze, 12:40 hibernate"
  expect energy_text(energy_of(day)) == "59.4 J"
}

test "a spell of one page has no gap between pages" {
  day = reading_day([Spell { start: noon, pages: 1, pace: 600 }], each(PageSleep.all))
  expect energy_of(day) == 38_110_000
}

// Doze pays from 3 s, and Suspend from 62 s.
test "a gap that's too short to repay the setting gets the cheapest lighter sleep" {
  (setting, pace, depth) = each(
    (PageSleep.suspend, 62, Depth.suspend),
    (PageSleep.suspend, 61, Depth.doze),
    (PageSleep.suspend, 2, Depth.idle),
    (PageSleep.doze, 3, Depth.doze),
    (PageSleep.doze, 2, Depth.idle),
  )

  expect reading_day([Spell { start: noon, pages: 2, pace }], setting).plan().gaps[1].depth == depth
}
