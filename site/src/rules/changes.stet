// The changes that a search may make: one setting of one chore, within that chore's limits.
import ./chores { Chore }
import ./day { Day }

// Of two changes that save the same, a move is ranked first.
pub table Setting | label: Str {
  first_due       | "First due"
  slack           | "Slack"
}

pub fn Setting.value_in(self, chore: Chore) -> Int {
  match self {
    :first_due => chore.first_due
    :slack => chore.slack
  }
}

// `value` is in minutes.
pub data Change { chore: Size, setting: Setting, value: Int }

pub spec fn is_allowed(day: Day, change: Change) -> Bool {
  chore = day.chores.get(change.chore) else return false
  match change.setting {
    :slack => chore.most_slack is some(most) and 0 <= change.value <= most
    :first_due => can_move_to(chore, change.value)
  }
}

spec fn can_move_to(chore: Chore, first_due: Int) -> Bool {
  chore.due_range is some(range)
    and range.earliest <= first_due <= range.latest
    and Chore { ..chore, first_due }.times_due() == chore.times_due()
}

pub fn has_limits(day: Day) -> Bool {
  day.chores.any(chore => chore.most_slack is not none or chore.due_range is not none)
}

pub fn allowed_changes(day: Day) -> List<Change> {
  claim every change: Change { result.has(change) == is_allowed(day, change) }

  var found = List<Change>()
  for index, chore in day.chores {
    invariant every change: Change {
      found.has(change) == (change.chore < index and is_allowed(day, change))
    }

    found.extend(changes_to(index, :slack, slacks_for(chore)))
    found.extend(changes_to(index, :first_due, moves_for(chore)))
  }

  found
}

fn changes_to(chore: Size, setting: Setting, values: [Int]) -> List<Change> {
  claim every it: Change {
    result.has(it) == (it.chore == chore and it.setting == setting and values.has(it.value))
  }

  values.map(value => Change { chore, setting, value })
}

fn slacks_for(chore: Chore) -> List<Int> {
  claim every value: Int {
    result.has(value) == (chore.most_slack is some(most) and 0 <= value <= most)
  }

  most = chore.most_slack else return []
  List.filled_by(most + 1, value => value)
}

fn moves_for(chore: Chore) -> List<Int> {
  claim every value: Int { result.has(value) == can_move_to(chore, value) }

  range = chore.due_range else return []
  repeats = (1439 - chore.first_due) / chore.period
  times = List.filled_by(range.latest - range.earliest + 1, i => range.earliest + i)
  prove every time in range.earliest..=range.latest { times[time - range.earliest] == time }
  times.filter(time => (1439 - time) / chore.period == repeats)
}

pub fn Change.made_to(self, day: Day) -> Day {
  proved require is_allowed(day, self)
  claim day.differs_only_in_chores(result) and result.chores.size == day.chores.size
  claim every index, chore in day.chores {
    result.chores[index]
      == if index != @chore {
        chore
      } else if @setting == :slack {
        Chore { ..chore, slack: @value }
      } else {
        Chore { ..chore, first_due: @value }
      }
  }

  var chores = copy day.chores
  match @setting {
    :first_due => chores[@chore].first_due = @value
    :slack => chores[@chore].slack = @value
  }

  Day { ..day, chores }
}
