// A way toward a battery life, which takes the top suggestion at each step.
import ./changes { Change }
import ./day { Day }
import ./energy { Totals }
import ./search { Ranking, Suggestion, is_suggested_for, is_top_for, is_worth_making, totals_of }

pub type TargetDays = Int where 1 <= it <= 10_000

pub type Outcome = already_met | reached | missed

// `day` is what the steps so far make of `start`, and `totals` are its figures. It's stuck once
// that day has turned out to have no suggestions.
pub type Proposal {
  pub readonly start: Day,
  pub readonly target: TargetDays,
  pub readonly steps: List<Suggestion>,
  pub readonly day: Day,
  pub readonly totals: Totals,
  is_stuck: Bool,
}
  claim identical(@day, day_after(@start, @steps, @steps.size))
    and identical(@totals, totals_of(@day))
  claim every i, step in @steps { is_step_from(day_after(@start, @steps, i), step, @target) }
  claim if @is_stuck {
    every change: Change { not is_worth_making(@day, change) }
  }

pub spec fn day_after(start: Day, steps: [Suggestion], count: Int) -> Day {
  require 0 <= count <= steps.size

  if count == 0 { start } else { steps[count - 1].day }
}

// A step is taken only from a day that falls short, and is that day's top suggestion.
spec fn is_step_from(day: Day, step: Suggestion, target: TargetDays) -> Bool {
  not lasts(day, target) and is_top_for(day, step)
}

// A milliwatt-hour is 3,600,000 microjoules.
spec fn lasts(day: Day, days: TargetDays) -> Bool {
  totals_of(day).energy * days <= day.hardware.battery * 3_600_000
}

pub fn Proposal.new(start: Day, target: TargetDays) -> Proposal {
  claim identical(result.start, start) and result.target == target

  Proposal { start, target, steps: [], day: start, totals: totals_of(start), is_stuck: false }
}

// This is none while it needs another step.
pub fn Proposal.outcome(self) -> Outcome? {
  claim (result == :already_met) == lasts(@start, @target)
  claim (result == :reached) == (lasts(@day, @target) and not lasts(@start, @target))
  claim if result == :missed {
    every change: Change { not is_worth_making(@day, change) }
  }

  // Whole microjoules are compared, so that no rounding can decide it.
  if @totals.energy <= @day.hardware.battery * 3_600_000 / @target {
    return if @steps.is_empty() { :already_met } else { :reached }
  }

  if @is_stuck { :missed } else { none }
}

pub fn Proposal.extend(edit self, ranking: Ranking) {
  require ranking.day == @day and @outcome() is none
  claim identical(@start, old @start) and @target == old @target

  // Energy can't fall for ever, so a proposal comes to an end.
  claim @outcome() is not none or @totals.energy < old @totals.energy

  match ranking.top() {
    some(top) => {
      @steps.push(top)
      (@day, @totals) = (top.day, top.totals)
    }
    none => @is_stuck = true
  }
}
