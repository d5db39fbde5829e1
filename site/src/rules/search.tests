import ./chores { Chore }
import ./device { Sketch, live_through }
import ./examples { Example }
import ./samples { between, day_of, hourly }

pub fn ranking_of(day: Day) -> Ranking {
  var search = Search(day)
  while not search.untried.is_empty() { _ = search.advance(7) }
  search.ranking()
}

// Each row has the microjoules saved, and the timers that are left.
fn rows(day: Day) -> List<Text> {
  ranking_of(day).suggestions.map(it => {
    (name, setting) = (day.chores[it.change.chore].name, it.change.setting.name)
    "{name} {setting} {it.was} to {it.change.value}: {it.saved}, {it.totals.timers}"
  })
}

test "the commuter's day has seven suggestions" {
  day = Example.commuter.day()
  expect rows(day) == [
    "Battery gauge slack 2 to 8: 68924000, 137",
    "Fetch deliveries slack 5 to 22: 52426000, 181",
    "Battery gauge first_due 4 to 11: 44651000, 161",
    "Sync progress slack 25 to 30: 28000000, 204",
    "Panel temperature first_due 7 to 6: 22616000, 182",
    "Panel temperature slack 8 to 11: 22616000, 182",
    "Fetch deliveries first_due 20 to 12: 20552000, 181",
  ]
}

test "a limit's ends are allowed, and of equal values the nearest wins" {
  shared = ["B first_due 0 to 20: 42000000, 24", "B slack 10 to 30: 42000000, 24"]
  for (most_slack, latest, expected) in [
    (45, 59, shared),
    (30, 20, shared),
    (29, 19, ["B first_due 0 to 19: 23616000, 48", "B slack 10 to 29: 23616000, 48"]),
  ] {
    b = Chore { ..hourly("B", 0), slack: 10, most_slack, due_range: between(0, latest) }
    day = day_of([hourly("A", 30), b])
    expect (totals_of(day).timers, totals_of(day).energy) == (48, 120_060_000)
    expect rows(day) == expected.map(row => Text(row))
  }
}

test "of two values that are as near, the lower wins" {
  day = day_of([
    hourly("A", 20),
    hourly("B", 40),
    Chore { ..hourly("C", 30), due_range: between(0, 59) },
  ])
  expect (totals_of(day).timers, totals_of(day).energy) == (72, 162_060_000)
  expect rows(day) == ["C first_due 30 to 20: 42000000, 48"]
}

test "a move that loses runs isn't allowed, and a small saving isn't listed" {
  day = day_of([Chore { ..hourly("A", 30), due_range: between(10, 1439) }])
  expect allowed_changes(day).map(change => change.value) == List.filled_by(50, i => 10 + i)
  expect totals_of(day).energy - totals_of(day_of([hourly("A", 59)])).energy == 984_000
  expect rows(day).is_empty()
}

test "a move that gains runs isn't allowed either" {
  day = day_of([Chore { ..hourly("A", 90), due_range: between(0, 61) }])
  expect allowed_changes(day).map(change => change.value) == [60, 61]
}

// Joining A's wakeup at noon saves that wakeup, and one trip into hibernation.
test "a change is listed only if it saves more than a trip into hibernation" {
  a = Chore { name: "A", period: 1440, slack: 0, first_due: 720 }
  var day = day_of([a, Chore { ..a, name: "B", first_due: 600, due_range: between(720, 720) }])
  day.hardware.wakeup = 0
  expect rows(day).is_empty()
  day.hardware.wakeup = 1
  expect rows(day) == ["B first_due 600 to 720: 1501000, 1"]
}

test "equal savings are ranked with moves first, and then by the chore that was added first" {
  loose = Chore { ..hourly("Z", 20), most_slack: 10, due_range: between(30, 30) }
  day = day_of([
    loose,
    hourly("M", 30),
    Chore { ..loose, name: "A", first_due: 40, most_slack: none },
  ])
  expect rows(day) == [
    "Z first_due 20 to 30: 42000000, 48",
    "A first_due 40 to 30: 42000000, 48",
    "Z slack 0 to 10: 42000000, 48",
  ]
}

// A plain search, which follows README.md and shares only the plan and its bill with the real one.
fn runs_of(chore: Chore) -> Int {
  var runs = 0
  for _ in chore.first_due..1440 by chore.period { runs += 1 }
  runs
}

fn energy_with(day: Day, index: Int, chore: Chore) -> Int {
  var other = day
  other.chores[index] = chore
  energy.totals(other, other.plan()).energy
}

// Each day that's worth suggesting, with what it saves.
pub fn plain_suggestions(day: Day) -> List<(Day, Int)> {
  var found = List<(Day, Int)>()
  for is_move in [true, false] {
    for index, chore in day.chores {
      present = energy_with(day, index, chore)
      var best = chore, least = present

      // Values are tried from the nearest outward, and only a better one takes over.
      for distance in 1..1440 {
        for step in [-distance, distance] {
          var tried = chore
          if is_move {
            range = chore.due_range else continue
            if not (range.earliest <= chore.first_due + step <= range.latest) { continue }
            tried.first_due += step
          } else {
            if not (0 <= chore.slack + step <= (chore.most_slack else -1)) { continue }
            tried.slack += step
          }

          if runs_of(tried) != runs_of(chore) { continue }
          spent = energy_with(day, index, tried)
          if spent < least { (best, least) = (tried, spent) }
        }
      }

      if present - least <= day.hardware.sleep.hibernate.round_trip * 1000 { continue }
      var better = day
      better.chores[index] = best
      found.push((better, present - least))
    }
  }

  found.sorted_by(it => -it.1)
}

// Four chores are built from few values, so that savings often tie. Some limits leave out the
// present value, and some would gain or lose runs. The reading and the costs come from `rest`.
type Few = Int where 0 <= it < 4

pub data LimitedChore {
  period: Few,
  slack: Few,
  first_due: Few,
  needs_radio: Bool,
  most_slack: Few,
  before: Few,
  width: Few,
}

pub data LimitedSketch { chores: [LimitedChore; 4], rest: Sketch }

pub fn LimitedSketch.day(self) -> Day {
  chores = List.filled_by(4, i => {
    sketch = @chores[i]
    period = [120, 60, 1440, 90][sketch.period]
    first_due = [1400, 20, 40, 0][sketch.first_due] + i * 10
    earliest = max(0, first_due - [30, 45, 0, -5][sketch.before])
    latest = min(earliest + [60, 90, 0, 0][sketch.width], 1439)
    Chore {
      name: "Chore {i}",
      period,
      slack: [0, 10, 5, 40][sketch.slack],
      first_due,
      needs_radio: sketch.needs_radio,
      work: 10,
      most_slack: if sketch.most_slack == 3 { none } else { [35, 59, 0][sketch.most_slack] },
      due_range: if sketch.width == 3 { none } else { between(earliest, latest) },
    }
  })

  Day { ..@rest.day(), chores }
}

test "the suggestions are a plain search's, with a simulated device's counts" (
  sketch: LimitedSketch,
) {
  set_time_limit(120s)
  day = sketch.day()
  suggestions = ranking_of(day).suggestions
  expect suggestions.map(it => (it.day, it.saved)) == plain_suggestions(day)
  if suggestions.first() is some(top) {
    diary = live_through(top.day)
    expect top.totals.timers == diary.count(it => it.timer_for is not none)
    expect top.totals.radio_starts == diary.count(it => it.radio_for is not none)
  }
}
