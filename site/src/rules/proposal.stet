// A way toward a battery life, which takes the top suggestion at each step.
import ./energy { Totals }
import ./search { Ranking, Suggestion, totals_of }
import ./setup { Setup }

pub type Days = Int where 1 <= it <= 10_000, "Give from 1 to 10,000 days."

pub type Outcome = already_met | reached | missed

// `day` is what the steps so far make of `start`, and `totals` are its figures. It's stuck once
// that day has turned out to have no suggestions.
pub type Proposal {
  pub readonly start: Setup,
  pub readonly target: Days,
  pub readonly steps: List<Suggestion>,
  pub readonly day: Setup,
  pub readonly totals: Totals,
  is_stuck: Bool,
}

pub fn Proposal.new(start: Setup, target: Days) -> Proposal {
  Proposal { start, target, steps: [], day: start, totals: totals_of(start), is_stuck: false }
}

// This is none while it needs another step.
pub fn Proposal.outcome(self) -> Outcome? {
  // Whole microjoules are compared, so that no rounding can decide it.
  if @totals.energy <= @day.hardware.battery * 3_600_000 / @target {
    return if @steps.is_empty() { :already_met } else { :reached }
  }

  if @is_stuck { :missed } else { none }
}

pub fn Proposal.extend(edit self, ranking: Ranking) {
  require ranking.day == @day and @outcome() is none

  match ranking.suggestions.first() {
    some(top) => {
      @steps.push(top)
      (@day, @totals) = (top.day, top.totals)
    }
    none => @is_stuck = true
  }
}
