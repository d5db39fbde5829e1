// Finds the changes that save the most energy, by planning the day afresh for every one that's
// allowed. Energy doesn't fall steadily with either setting, so none can be skipped.
import ./changes { Change, Setting, allowed_changes, is_allowed }
import ./day { Day }
import ./energy { Totals }

// The figures that the page shows at the top for this day.
pub fn totals_of(day: Day) -> Totals { energy.totals(day, day.plan()) }

// `was` is the setting's old value, and `saved` is in microjoules. `day` is what the change leaves,
// and `totals` are that day's.
pub data Suggestion { change: Change, was: Int, saved: Int, day: Day, totals: Totals }

// Where midnight falls can make this much difference, so a suggestion has to save more.
pub fn too_little(day: Day) -> Int { day.hardware.sleep.hibernate.round_trip * 1000 }

// A day's suggestions, with the best first.
pub type Ranking { pub readonly day: Day, pub readonly suggestions: List<Suggestion> }
  claim every it in @suggestions { is_suggested_for(@day, it) }
  // Any setting that could save enough has a suggestion.
  claim every change: Change {
    if is_worth_making(@day, change) { @suggestions.any(it => is_same_setting(it.change, change)) }
  }
  claim every later in 0..@suggestions.size {
    every earlier in 0..later {
      (one, other) = (@suggestions[earlier], @suggestions[later])
      outranks(one.change, one.saved, other.change, other.saved)
    }
  }

pub spec fn saves(day: Day, change: Change) -> Int {
  require is_allowed(day, change)

  totals_of(day).energy - totals_of(change.made_to(day)).energy
}

pub spec fn is_worth_making(day: Day, change: Change) -> Bool {
  is_allowed(day, change) and saves(day, change) > day.hardware.sleep.hibernate.round_trip * 1000
}

spec fn is_same_setting(one: Change, other: Change) -> Bool {
  one.chore == other.chore and one.setting == other.setting
}

// Its figures are true, and no other allowed value of its setting is better.
pub spec fn is_suggested_for(day: Day, it: Suggestion) -> Bool {
  is_worth_making(day, it.change)
    and identical(it.day, it.change.made_to(day))
    and identical(it.totals, totals_of(it.day))
    and it.saved == saves(day, it.change)
    and it.was == it.change.setting.value_in(day.chores[it.change.chore])
    and every other: Change {
      if is_allowed(day, other) and is_same_setting(other, it.change) {
        is_no_worse(it, other.value, saves(day, other))
      }
    }
}

// A tie goes to the value nearest the old one, and then to the lower.
spec fn is_no_worse(it: Suggestion, value: Int, saved: Int) -> Bool {
  if it.saved != saved { return it.saved > saved }
  (ours, theirs) = ((it.change.value - it.was).abs(), (value - it.was).abs())
  if ours != theirs { ours < theirs } else { it.change.value <= value }
}

// No allowed change saves more, and any that saves as much would be ranked after it.
pub spec fn is_top_for(day: Day, top: Suggestion) -> Bool {
  is_suggested_for(day, top) and every other: Change {
    if is_allowed(day, other) and not is_same_setting(other, top.change) {
      outranks(top.change, top.saved, other, saves(day, other))
    }
  }
}

// A tie goes to a move, and then to the chore that was added first.
spec fn outranks(one: Change, one_saves: Int, other: Change, other_saves: Int) -> Bool {
  if one_saves != other_saves { return one_saves > other_saves }
  if one.setting != other.setting { return one.setting == :first_due }
  one.chore < other.chore
}

pub fn Ranking.top(self) -> Suggestion? {
  claim match result {
    some(top) => is_top_for(@day, top)
    none => every change: Change { not is_worth_making(@day, change) }
  }

  @suggestions.first()
}

data Trial { change: Change, saved: Int }

// A search is made a few trials at a time, so that it can show its progress.
pub type Search { day: Day, energy: Int, untried: List<Change>, trials: List<Trial> }
  claim @energy == totals_of(@day).energy
  claim every change in @untried { is_allowed(@day, change) }
  claim every trial in @trials {
    is_allowed(@day, trial.change) and trial.saved == saves(@day, trial.change)
  }
  claim every change: Change {
    if is_allowed(@day, change) {
      @untried.has(change) or @trials.any(it => it.change == change)
    }
  }

pub fn Search.new(day: Day) -> Search {
  claim identical(result.day, day)

  Search { day, energy: totals_of(day).energy, untried: allowed_changes(day), trials: [] }
}

pub data Progress { tried: Int, total: Int }

pub fn Search.advance(edit self, count: Int) -> Progress {
  claim identical(@day, old @day)
  claim (result.tried == result.total) == @untried.is_empty()

  for _ in 0..count {
    change = @untried.last() else break
    @trials.push(Trial { change, saved: @energy - totals_of(change.made_to(@day)).energy })
    _ = @untried.pop()
  }

  Progress { tried: @trials.size, total: @trials.size + @untried.size }
}

pub fn Search.ranking(self) -> Ranking {
  require @untried.is_empty()
  claim identical(result.day, @day)

  var suggestions = List<Suggestion>()
  for chore in 0..@day.chores.size {
    invariant every change: Change {
      if change.chore < chore and is_worth_making(@day, change) {
        suggestions.any(it => is_same_setting(it.change, change))
      }
    }

    invariant every it in suggestions { it.change.chore < chore }
    invariant every later in 0..suggestions.size {
      every earlier in 0..later {
        not is_same_setting(suggestions[earlier].change, suggestions[later].change)
      }
    }

    if @best_for(chore, :first_due) is some(best) { suggestions.push(best) }
    if @best_for(chore, :slack) is some(best) { suggestions.push(best) }
  }

  suggestions.sort_by(it => (-it.saved, Int(it.change.setting), it.change.chore))
  Ranking { day: @day, suggestions }
}

fn Search.best_for(self, chore: Size, setting: Setting) -> Suggestion? {
  proved require @untried.is_empty() and chore < @day.chores.size
  claim match result {
    some(it) =>
      it.change.chore == chore and it.change.setting == setting and is_suggested_for(@day, it)
    none => every value: Int { not is_worth_making(@day, Change { chore, setting, value }) }
  }

  was = setting.value_in(@day.chores[chore])
  rivals = @trials.filter(it => it.change.chore == chore and it.change.setting == setting)
  best = try rivals.min_by(it => (-it.saved, (it.change.value - was).abs(), it.change.value))
  if best.saved <= too_little(@day) { return none }
  day = best.change.made_to(@day)
  Suggestion { change: best.change, was, saved: best.saved, day, totals: totals_of(day) }
}
