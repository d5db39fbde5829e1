// Changes that a person asks for, and the reasons for which one can be refused.
import unicode
import ./chores { Chore, DueRange, Millijoules, Name, Period, Slack }
import ./clock { day, minute, minutes_text, parse_time, time_text }
import ./reading { Pace, Pages, Sitting, is_turned, page_turns }
import ./setup { Setup, max_chores, max_pages }
import ./sleep { Depth }

pub type Refusal =
  | blank_field
  | past_midnight
  | too_many_pages
  | already_turned
  | bad_name
  | name_taken
  | chore_gone(name: Text)
  | too_much_slack(period: Int)
  | too_high_a_limit(period: Int)
  | half_a_range
  | backwards_range
  | too_many_chores
  | not_deeper(deeper: Depth, lighter: Depth)

pub table message_for(refusal: Refusal) -> Text {
  :blank_field                 => "Fill in every field."
  :past_midnight               => "Page turns have to be over by midnight."
  :too_many_pages              => "A day's spells of reading can add up to {max_pages.with_commas()} pages."
  :already_turned              => "The day already has those page turns."
  :bad_name                    => "Give the chore a short name."
  :name_taken                  => "Another chore has that name."
  :chore_gone(name)            => "Another tab has renamed or deleted “{name}”, so nothing was changed."
  :too_much_slack(period)      => "It has to start before it's due again, so it can be up to {minutes_text(period - 1)} late."
  :too_high_a_limit(period)    => "The most slack has to be below the period, so it can be up to {minutes_text(period - 1)}."
  :half_a_range                => "Give both the earliest and the latest first due, or leave both blank."
  :backwards_range             => "The earliest first due can't be after the latest."
  :too_many_chores             => "A day can have up to {max_chores} chores."
  :not_deeper(deeper, lighter) => "{deeper.label} has to draw less power than {lighter.label}, and cost at least as much to enter and leave."
}

pub fn with_sitting(setup: Setup, start: Size, pages: Pages, pace: Pace) -> Setup {
  // The day gains just these page turns, and is only refused if they don't fit or add nothing.
  claim if succeeds {
    identical(result.chores, setup.chores)
      and identical(result.hardware, setup.hardware)
      and is_permutation(result.sittings, setup.sittings + [Sitting { start, pages, pace }])
  }

  claim fails
    == (start + (pages - 1) * pace >= 86_400
      or setup.sittings.sum(sitting => sitting.pages) + pages > 2000
      or every page in 0..pages { is_turned(setup.sittings, start + page * pace) })

  if start + (pages - 1) * pace >= day { fail Refusal.past_midnight }
  if setup.sittings.sum(sitting => sitting.pages) + pages > max_pages {
    fail Refusal.too_many_pages
  }

  sittings = setup.sittings + [Sitting { start, pages, pace }]
  proof reading.adds_nothing_if_turned(setup.sittings, sittings, Sitting { start, pages, pace })
  if page_turns(sittings) == page_turns(setup.sittings) { fail Refusal.already_turned }
  Setup { ..setup, sittings: sittings.sorted_by(sitting => sitting.start) }
}

pub fn without_sitting(setup: Setup, index: Size) -> Setup {
  require index < setup.sittings.size
  claim identical(result.chores, setup.chores) and identical(result.hardware, setup.hardware)
  claim result.sittings == setup.sittings.without(index)

  Setup { ..setup, sittings: setup.sittings[..index] + setup.sittings[index + 1..] }
}

// A chore as it stands in a form, where anything may still be blank.
pub data ChoreDraft {
  name: Text = "",
  period: Period? = 30,
  slack: Slack? = 5,
  first_due: Text = "00:00",
  needs_radio: Bool = false,
  work: Millijoules? = 50,
  most_slack: Slack? = none,
  earliest_due: Text = "",
  latest_due: Text = "",
}

pub fn ChoreDraft.of(chore: Chore) -> ChoreDraft {
  ChoreDraft {
    name: chore.name,
    period: chore.period,
    slack: chore.slack,
    first_due: time_text(chore.first_due * minute),
    needs_radio: chore.needs_radio,
    work: chore.work,
    most_slack: chore.most_slack,
    earliest_due: chore.due_range.map(range => time_text(range.earliest * minute)) else "",
    latest_due: chore.due_range.map(range => time_text(range.latest * minute)) else "",
  }
}

// Another tab can change the day while a form is open. A field that's still as it was opened takes
// the newest value.
pub fn updated<T: Equal + Copy>(typed: T, opened: T, newest: T) -> T {
  if typed == opened { newest } else { typed }
}

pub fn ChoreDraft.caught_up(self, opened: ChoreDraft, newest: ChoreDraft) -> ChoreDraft {
  ChoreDraft {
    name: updated(@name, opened.name, newest.name),
    period: updated(@period, opened.period, newest.period),
    slack: updated(@slack, opened.slack, newest.slack),
    first_due: updated(@first_due, opened.first_due, newest.first_due),
    needs_radio: updated(@needs_radio, opened.needs_radio, newest.needs_radio),
    work: updated(@work, opened.work, newest.work),
    most_slack: updated(@most_slack, opened.most_slack, newest.most_slack),
    earliest_due: updated(@earliest_due, opened.earliest_due, newest.earliest_due),
    latest_due: updated(@latest_due, opened.latest_due, newest.latest_due),
  }
}

pub fn ChoreDraft.to_chore(self) -> Chore {
  name = Name.of(Text(unicode.trim(@name))) else fail Refusal.bad_name
  first_due = parse_time(@first_due) else fail Refusal.blank_field
  (some(period), some(slack), some(work)) = (@period, @slack, @work) else fail Refusal.blank_field
  if slack >= period { fail Refusal.too_much_slack(period) }
  if @most_slack is some(most) and most >= period { fail Refusal.too_high_a_limit(period) }
  Chore {
    name,
    period,
    slack,
    first_due,
    needs_radio: @needs_radio,
    work,
    most_slack: @most_slack,
    due_range: @to_due_range(),
  }
}

fn ChoreDraft.to_due_range(self) -> DueRange? {
  if @earliest_due.is_empty() and @latest_due.is_empty() { return none }
  earliest = parse_time(@earliest_due) else fail Refusal.half_a_range
  latest = parse_time(@latest_due) else fail Refusal.half_a_range
  if earliest > latest { fail Refusal.backwards_range }
  DueRange { earliest, latest }
}

// A form knows its chore by name, and the day may no longer have that name.
pub fn place_of(setup: Setup, name: Str) -> Size {
  setup.chores.find_where(chore => chore.name == name) else fail Refusal.chore_gone(name)
}

// Puts the chore in place of the one called `replaced`, or at the end if that's none.
pub fn with_chore(setup: Setup, chore: Chore, replaced: Text?) -> Setup {
  // No other chore is changed or moved, since their order settles ties of blame.
  claim if succeeds {
    setup.differs_only_in_chores(result)
      and (every index, other in setup.chores {
        result.chores.get(index) == if replaced == other.name { chore } else { other }
      })
      and result.chores[setup.chores.size..] == if replaced is none { [chore] } else { [] }
  }

  // Only a new chore makes the list longer, and an edit that succeeds was to a chore that's there.
  claim if succeeds {
    match replaced {
      none => result.chores.size == setup.chores.size + 1
      some(name) =>
        result.chores.size == setup.chores.size and setup.chores.any(other => other.name == name)
    }
  }

  // A chore that's gone can't be changed. Any that the day has can be, if it keeps its name.
  claim if replaced is not none and setup.chores.all(other => replaced != other.name) {
    fails
  } else if replaced == chore.name {
    succeeds
  } else {
    fails
      == (setup.chores.any(
        other => replaced != other.name
          and unicode.name_key(other.name) == unicode.name_key(chore.name)
      ) or (setup.chores.size == 16 and replaced is none))
  }

  var listed = copy setup.chores
  match replaced {
    some(name) => listed[place_of(setup, name)] = chore
    none => listed.push(chore)
  }

  // A day from a file may have both "Clock" and "clock", so only a new name is compared.
  if replaced != chore.name {
    key = unicode.name_key(chore.name)
    if setup.chores.any(other => replaced != other.name and unicode.name_key(other.name) == key) {
      fail Refusal.name_taken
    }
  }

  if listed.size > max_chores { fail Refusal.too_many_chores }
  Setup { ..setup, chores: listed }
}

pub fn without_chore(setup: Setup, name: Str) -> Setup {
  claim fails == setup.chores.all(chore => chore.name != name)

  // It leaves the day that "Saved if dropped" is about.
  claim if succeeds {
    setup.differs_only_in_chores(result) and every index, chore in setup.chores {
      if chore.name == name { result.chores == setup.chores.without(index) }
    }
  }

  // It never seems to have worked when it deleted nothing.
  claim if succeeds { result.chores.size < setup.chores.size }

  index = place_of(setup, name)
  Setup { ..setup, chores: setup.chores[..index] + setup.chores[index + 1..] }
}
