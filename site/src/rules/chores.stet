// Recurring chores, and the occurrences that they have in one day.
import ./clock { MinuteOfDay, minute, minutes_in_day }

pub type Name = Text where not it.is_blank() and it.size <= 120, "Give it a short name."
pub type Period = Int where 1 <= it <= minutes_in_day
pub type Slack = Int where 0 <= it < minutes_in_day
pub type Millijoules = Int where 0 <= it <= 1_000_000

// Both ends are included.
pub data DueRange { earliest: MinuteOfDay, latest: MinuteOfDay } where earliest <= latest

// A chore is due at `first_due`, and then every `period` minutes until midnight. Each time, it may
// start up to `slack` minutes late, but it has to start before it's due again.
//
// `most_slack` and `due_range` are the limits within which a search may change `slack` and
// `first_due`. Without one, it leaves that setting alone. They don't bind an edit by hand.
pub data Chore {
  name: Name,
  period: Period,
  slack: Slack,
  first_due: MinuteOfDay = 0,
  needs_radio: Bool = false,
  work: Millijoules = 0,
  most_slack: Slack? = none,
  due_range: DueRange? = none,
} where slack < period and (most_slack else 0) < period

// How many times it's due in a day.
pub spec fn Chore.times_due(self) -> Int { (1439 - @first_due) / @period + 1 }

// One time that a chore is due. Its window runs from `due` to `deadline`, and includes both.
pub data Occurrence { chore: Size, due: Int, deadline: Int, needs_radio: Bool }
  where due <= deadline

pub fn Occurrence.allows(self, time: Int) -> Bool { @due <= time <= @deadline }

pub spec fn is_by_deadline(occurrences: [Occurrence]) -> Bool {
  every later in 0..occurrences.size {
    every earlier in 0..later { occurrences[earlier].deadline <= occurrences[later].deadline }
  }
}

// Whether `one` is at least as urgent as `other`. The earlier deadline counts first, then the
// tighter window, and then the chore that was added first.
pub spec fn is_as_urgent(one: Occurrence, other: Occurrence) -> Bool {
  if one.deadline != other.deadline { return one.deadline < other.deadline }
  if one.due != other.due { return one.due > other.due }
  one.chore <= other.chore
}

pub spec fn is_by_urgency(occurrences: [Occurrence]) -> Bool {
  every later in 0..occurrences.size {
    every earlier in 0..later { is_as_urgent(occurrences[earlier], occurrences[later]) }
  }
}

// Whether the list of chores asks for this occurrence, with just this window.
pub spec fn is_called_for(chores: [Chore], occurrence: Occurrence) -> Bool {
  chore = chores.get(occurrence.chore) else return false
  chore.first_due * 60 <= occurrence.due < 86_400
    and occurrence.due % 60 == 0
    and (occurrence.due / 60 - chore.first_due) % chore.period == 0
    and occurrence.deadline == occurrence.due + chore.slack * 60
    and occurrence.needs_radio == chore.needs_radio
}

// The day's occurrences, with the most urgent first. Among those with the same deadline, the one
// with the tightest window is first, and so takes the blame for a wakeup that they both need.
pub fn occurrences(chores: [Chore]) -> List<Occurrence> {
  claim every one: Occurrence {
    result.count(it => it == one) == if is_called_for(chores, one) { 1 } else { 0 }
  }

  claim every index, chore in chores { result.count(it => it.chore == index) == chore.times_due() }
  claim is_by_deadline(result) and is_by_urgency(result)

  var found = List<Occurrence>()
  for index in 0..chores.size {
    invariant every one: Occurrence {
      found.count(it => it == one)
        == if one.chore < index and is_called_for(chores, one) { 1 } else { 0 }
    }

    invariant every later in 0..found.size {
      every earlier in 0..later { found[earlier].chore <= found[later].chore < index }
    }

    invariant every one in found { one.chore < index }

    found.append(occurrences_of(chores, index))
  }

  found.sort_by(it => (it.deadline, -it.due))
  found
}

fn occurrences_of(chores: [Chore], index: Size) -> List<Occurrence> {
  require index < chores.size
  claim every one: Occurrence {
    result.count(it => it == one)
      == if one.chore == index and is_called_for(chores, one) { 1 } else { 0 }
  }

  claim every one in result { one.chore == index }
  claim result.size == chores[index].times_due()

  chore = chores[index]
  var found = List<Occurrence>()
  for now in chore.first_due..minutes_in_day {
    invariant every one: Occurrence {
      found.count(it => it == one)
        == if one.chore == index and one.due < now * 60 and is_called_for(chores, one) {
          1
        } else {
          0
        }
    }

    invariant (found.size - 1) * chore.period < now - chore.first_due <= found.size * chore.period

    if (now - chore.first_due) % chore.period != 0 { continue }
    (due, deadline) = (now * minute, (now + chore.slack) * minute)
    found.push(Occurrence { chore: index, due, deadline, needs_radio: chore.needs_radio })
  }

  found
}
