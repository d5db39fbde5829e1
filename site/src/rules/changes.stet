// The changes that a search may make: one setting of one chore, within that chore's limits.
import ./chores { Chore }
import ./setup { Setup }

// Of two changes that save the same, a move is ranked first.
pub table Setting | label: Str {
  first_due       | "First due"
  slack           | "Slack"
}

pub fn Setting.value_in(self, chore: Chore) -> Int {
  match self {
    :first_due => chore.first_due
    :slack => chore.slack
  }
}

// `value` is in minutes.
pub data Change { chore: Size, setting: Setting, value: Int }

pub spec fn is_allowed(day: Setup, change: Change) -> Bool {
  chore = day.chores.get(change.chore) else return false
  match change.setting {
    :slack => chore.most_slack is some(most) and 0 <= change.value <= most
    :first_due => chore.due_range is some(range)
      and range.earliest <= change.value <= range.latest
      and Chore { ..chore, first_due: change.value }.times_due() == chore.times_due()
  }
}

pub fn has_limits(day: Setup) -> Bool {
  day.chores.any(chore => chore.most_slack is not none or chore.due_range is not none)
}

pub fn allowed_changes(day: Setup) -> List<Change> {
  claim every change: Change { result.has(change) == is_allowed(day, change) }

  var found = List<Change>()
  for index, chore in day.chores {
    if chore.most_slack is some(most) {
      for value in 0..most + 1 { found.push(Change { chore: index, setting: :slack, value }) }
    }

    range = chore.due_range else continue
    repeats = (1439 - chore.first_due) / chore.period
    for value in range.earliest..range.latest + 1 {
      if (1439 - value) / chore.period != repeats { continue }
      found.push(Change { chore: index, setting: :first_due, value })
    }
  }

  found
}

pub fn Change.made_to(self, day: Setup) -> Setup {
  proved require is_allowed(day, self)
  claim day.differs_only_in_chores(result) and result.chores.size == day.chores.size
  claim every index, chore in day.chores {
    result.chores[index]
      == if index != @chore {
        chore
      } else if @setting == :slack {
        Chore { ..chore, slack: @value }
      } else {
        Chore { ..chore, first_due: @value }
      }
  }

  var chores = copy day.chores
  match @setting {
    :first_due => chores[@chore].first_due = @value
    :slack => chores[@chore].slack = @value
  }

  Setup { ..day, chores }
}
