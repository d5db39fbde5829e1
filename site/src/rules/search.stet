// Finds the changes that save the most energy, by planning the day afresh for every one that's
// allowed. Energy doesn't fall steadily with either setting, so none can be skipped.
import ./changes { Change, Setting, allowed_changes, is_allowed }
import ./energy { Totals }
import ./setup { Setup }

// The figures that the page shows at the top for this day.
pub fn totals_of(day: Setup) -> Totals { energy.totals(day, day.plan()) }

// `was` is the setting's old value, and `saved` is in microjoules. `day` is what the change leaves,
// and `totals` are that day's.
pub data Suggestion { change: Change, was: Int, saved: Int, day: Setup, totals: Totals }

// Where midnight falls can make this much difference, so a suggestion has to save more.
pub fn too_little(day: Setup) -> Int { day.hardware.sleep.hibernate.round_trip * 1000 }

// A day's suggestions, with the best first.
pub type Ranking { pub readonly day: Setup, pub readonly suggestions: List<Suggestion> }

data Trial { change: Change, saved: Int }

// A search is made a few trials at a time, so that it can show its progress.
pub type Search { day: Setup, energy: Int, untried: List<Change>, trials: List<Trial> }

pub fn Search.new(day: Setup) -> Search {
  Search { day, energy: totals_of(day).energy, untried: allowed_changes(day), trials: [] }
}

pub data Progress { tried: Int, total: Int }

pub fn Search.advance(edit self, count: Int) -> Progress {
  for _ in 0..count {
    change = @untried.last() else break
    @trials.push(Trial { change, saved: @energy - totals_of(change.made_to(@day)).energy })
    _ = @untried.pop()
  }

  Progress { tried: @trials.size, total: @trials.size + @untried.size }
}

pub fn Search.ranking(self) -> Ranking {
  require @untried.is_empty()

  var suggestions = List<Suggestion>()
  for chore in 0..@day.chores.size {
    for setting in Setting.all {
      if @best_for(chore, setting) is some(best) { suggestions.push(best) }
    }
  }

  suggestions.sort_by(it => (-it.saved, Int(it.change.setting), it.change.chore))
  Ranking { day: @day, suggestions }
}

fn Search.best_for(self, chore: Size, setting: Setting) -> Suggestion? {
  was = setting.value_in(@day.chores[chore])
  rivals = @trials.filter(it => it.change.chore == chore and it.change.setting == setting)
  best = try rivals.min_by(it => (-it.saved, (it.change.value - was).abs(), it.change.value))
  if best.saved <= too_little(@day) { return none }
  day = best.change.made_to(@day)
  Suggestion { change: best.change, was, saved: best.saved, day, totals: totals_of(day) }
}
