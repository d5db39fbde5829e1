// Whole sessions of editing, in which the page is compared with a simulated device after each edit.
import json
import test_tabs { BrowserTab, css }
import ./helpers { chore_rows, each_figure, open_day, slack_slider }
import ./rules/chores { Chore }
import ./rules/day { Day }
import ./rules/device { Sketch, Waking, live_through }
import ./rules/reading { Spell }

with test_tabs

type Pick = Int where 0 <= it < 6

type Edit =
  | loosen(Pick, Pick)
  | wiggle(Pick)
  | take_offer
  | read(Pick)
  | unread(Pick)
  | delete(Pick)
  | undo
  | redo
  | reload

type Edits = List<Edit> where it.size <= 8

// The days that Undo and Redo move among, and the chore whose slider was the last thing to change.
data Desk { days: List<Day>, at: Int = 0, sliding: Text? = none, before_step: List<Day> = [] }

fn Desk.record(edit self, day: Day, sliding: Text? = none) {
  if day == @days[@at] { return }
  if sliding is none or sliding != @sliding { (@before_step, @at) = (copy @days, @at + 1) }
  @days.truncate(@at)
  @days.push(day)
  @sliding = sliding

  // A slide that's back where it began never happened.
  if day == @days[@at - 1] { self = Desk { days: @before_step, at: @at - 1 } }
}

fn Desk.step_to(edit self, at: Int, button: Str, tab: BrowserTab) {
  is_there = 0 <= at < @days.size
  expect tab.is_disabled(button) == not is_there
  if not is_there { return }
  tab.click(button)
  (@at, @sliding) = (at, none)
}

fn Desk.slide(edit self, index: Int, slack: Int, tab: BrowserTab) {
  var chores = copy @days[@at].chores
  name = copy chores[index].name
  tab.click("Choose {name}")
  tab.type(slack_slider, "{slack}")
  chores[index].slack = slack
  @record(Day { ..@days[@at], chores }, sliding: name)
}

// Makes the edit on the page, and to the desk's own copy of the day.
fn Desk.make(edit self, change: Edit, tab: BrowserTab) {
  day = copy @days[@at]
  var chores = copy day.chores, spells = copy day.spells
  match change {
    :loosen(index, tens) => {
      chore = day.chores.get(index) else return
      @slide(index, tens * 10 % chore.period, tab)
    }
    :wiggle(index) => {
      chore = day.chores.get(index) else return
      @slide(index, (chore.slack + 1) % chore.period, tab)
      @slide(index, chore.slack, tab)
    }
    :take_offer => if tab.count(css(".offers button")) > 0 {
      name = tab.value("Chore to loosen")
      tab.click(css(".offers button:first-of-type"))
      slack = tab.value(slack_slider).to_int() else panic("a slider holds a number")
      for edit chore in chores {
        if chore.name == name { chore.slack = slack }
      }

      @record(Day { ..day, chores })
    }
    :read(tens) => {
      tab.type("From", "23:{tens}5")
      tab.type("Pages", "2")
      tab.type("Pace (s)", "70")
      tab.click("Add page turns")
      spells.push(Spell { start: (1385 + tens * 10) * 60, pages: 2, pace: 70 })
      next = Day { ..day, spells: spells.sorted_by(spell => spell.start) }
      if turn_count(next) > turn_count(day) { @record(next) }
    }
    :unread(index) => if index < spells.size {
      tab.click(css("#reading li:nth-child({index + 1}) .icon"))
      spells.remove(index)
      @record(Day { ..day, spells })
    }
    :delete(index) => if index < chores.size {
      tab.click("Edit {chores.remove(index).name}")
      tab.click("Delete")
      @record(Day { ..day, chores })
    }
    :undo => @step_to(@at - 1, "Undo", tab)
    :redo => @step_to(@at + 1, "Redo", tab)
    :reload => {
      tab.reload()
      self = Desk { days: [day] }
    }
  }
}

fn turn_count(day: Day) -> Int { live_through(day).count(waking => waking.timer_for is none) }

fn timers_and_starts(diary: [Waking]) -> List<Int> {
  [diary.count(it => it.timer_for is not none), diary.count(it => it.radio_for is not none)]
}

fn expect_figures_of(day: Day, tab: BrowserTab) {
  diary = live_through(day)
  expect each_figure(tab)[..2] == timers_and_starts(diary).map(n => "{n}")
  expect tab.count(css("#reading li")) == day.spells.size

  punctual = Day { ..day, chores: day.chores.map(chore => Chore { ..chore, slack: 0 }) }
  expect tab.texts(css(".unshared"))[..2]
    == timers_and_starts(live_through(punctual)).map(n => "{n} if none ran late")

  rows = chore_rows(tab)
  for index, chore in day.chores {
    others = Day { ..day, chores: day.chores.filter(other => other != chore) }
    counts = [
      diary.sum(waking => waking.served.count(job => job.chore == index)),
      diary.count(waking => waking.timer_for?.chore == index),
      diary.size - live_through(others).size,
      diary.count(waking => waking.radio_for?.chore == index),
    ]
    expect rows.any(
      row => row.starts_with("{chore.name},") and row.ends_with(counts.map(n => ", {n}").join(""))
    )
  }
}

test "after any edits, the page shows a simulated device's figures for the day that was entered" (
  sketch: Sketch,
  edits: Edits,
) {
  set_time_limit(5m)
  var desk = Desk { days: [sketch.day()] }
  tab = open_day(sketch.day())
  for change in edits {
    desk.make(change, tab)
    expect_figures_of(desk.days[desk.at], tab)
    expect tab.is_enabled("Undo") == (desk.at > 0)
    expect tab.is_enabled("Redo") == (desk.at < desk.days.size - 1)
  }

  tab.click("Save this day to a file")
  expect json.decode<Day>(tab.downloads()[0].text()) == desk.days[desk.at]
}
