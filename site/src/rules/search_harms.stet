// What would hurt someone who applied what a search found, worded without looking at how it's
// found. Nothing here runs. These are only proofs.
import ./changes { Change, is_allowed }
import ./chores { Chore }
import ./day { Day }
import ./proposal { Proposal, day_after }
import ./search { Ranking, totals_of }

// Only its slack and its first-due time may differ, each within its limits, and it runs as often.
spec fn is_kept_in_limits(before: Chore, after: Chore) -> Bool {
  after.name == before.name
    and after.period == before.period
    and after.needs_radio == before.needs_radio
    and after.work == before.work
    and after.most_slack == before.most_slack
    and after.due_range == before.due_range
    and after.times_due() == before.times_due()
    and (after.slack == before.slack or (before.most_slack is some(most) and after.slack <= most))
    and (after.first_due == before.first_due
      or (before.due_range is some(range) and range.earliest <= after.first_due <= range.latest))
}

spec fn is_within_limits(before: Day, after: Day) -> Bool {
  before.differs_only_in_chores(after)
    and after.chores.size == before.chores.size
    and every i, chore in before.chores { is_kept_in_limits(chore, after.chores[i]) }
}

// A suggestion leaves a day that has just the figures shown, takes less energy and keeps the
// limits.
pub proof fn suggestions_are_safe(ranking: Ranking) {
  claim every it in ranking.suggestions {
    identical(it.totals, totals_of(it.day))
      and it.saved == totals_of(ranking.day).energy - it.totals.energy
      and it.saved > 0
      and is_within_limits(ranking.day, it.day)
  }
}

// So does each of a proposal's steps, and however many there are, they keep the first day's limits.
pub proof fn proposals_are_safe(proposal: Proposal) {
  claim every i, step in proposal.steps {
    identical(step.totals, totals_of(step.day))
      and step.totals.energy < totals_of(day_after(proposal.start, proposal.steps, i)).energy
  }

  claim identical(proposal.totals, totals_of(proposal.day))
  claim is_within_limits(proposal.start, proposal.day)

  steps_keep_the_limits(proposal, proposal.steps.size)
}

proof fn steps_keep_the_limits(proposal: Proposal, count: Int) {
  require 0 <= count <= proposal.steps.size
  claim is_within_limits(proposal.start, day_after(proposal.start, proposal.steps, count))

  if count > 0 { steps_keep_the_limits(proposal, count - 1) }
}

// Nobody could do better than the top suggestion by making one allowed change by hand. If there's
// no suggestion, they could save no more than a trip into hibernation costs.
pub proof fn nothing_better_is_missed(ranking: Ranking, change: Change) {
  require is_allowed(ranking.day, change)
  claim totals_of(ranking.day).energy - totals_of(change.made_to(ranking.day)).energy
    <= (ranking.suggestions.first()?.saved
      else (ranking.day.hardware.sleep.hibernate.round_trip * 1000))
}
