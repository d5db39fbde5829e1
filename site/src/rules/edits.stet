// The edits that a person can make to a day's reading and chores, and just when each is refused.
import unicode
import ./chores { Chore }
import ./clock { seconds_in_day }
import ./reading { Pace, Pages, Sitting, is_turned, page_turns }
import ./refusals { Refusal }
import ./setup { Setup, max_chores, max_pages }

pub fn with_sitting(setup: Setup, start: Size, pages: Pages, pace: Pace) -> Setup {
  // The day gains just these page turns, and is only refused if they don't fit or add nothing.
  claim if succeeds {
    identical(result.chores, setup.chores)
      and identical(result.hardware, setup.hardware)
      and is_permutation(result.sittings, setup.sittings + [Sitting { start, pages, pace }])
  }

  claim fails
    == (start + (pages - 1) * pace >= 86_400
      or setup.sittings.sum(sitting => sitting.pages) + pages > 2000
      or every page in 0..pages { is_turned(setup.sittings, start + page * pace) })

  if start + (pages - 1) * pace >= seconds_in_day { fail Refusal.past_midnight }
  if setup.sittings.sum(sitting => sitting.pages) + pages > max_pages {
    fail Refusal.too_many_pages
  }

  sittings = setup.sittings + [Sitting { start, pages, pace }]
  proof reading.adds_nothing_if_turned(setup.sittings, sittings, Sitting { start, pages, pace })
  if page_turns(sittings) == page_turns(setup.sittings) { fail Refusal.already_turned }
  Setup { ..setup, sittings: sittings.sorted_by(sitting => sitting.start) }
}

pub fn without_sitting(setup: Setup, index: Size) -> Setup {
  require index < setup.sittings.size
  claim identical(result.chores, setup.chores) and identical(result.hardware, setup.hardware)
  claim result.sittings == setup.sittings.without(index)

  Setup { ..setup, sittings: setup.sittings[..index] + setup.sittings[index + 1..] }
}

// A form knows its chore by name, and the day may no longer have that name.
pub fn place_of(setup: Setup, name: Str) -> Size {
  setup.chores.find_where(chore => chore.name == name) else fail Refusal.chore_gone(name)
}

// Puts the chore in place of the one called `replaced`, or at the end if that's none.
pub fn with_chore(setup: Setup, chore: Chore, replaced: Text?) -> Setup {
  // Only a new chore makes the list longer. No other chore is changed or moved, since their order
  // settles ties of blame.
  claim if succeeds {
    setup.differs_only_in_chores(result)
      and (every index, other in setup.chores {
        result.chores.get(index) == if replaced == other.name { chore } else { other }
      })
      and result.chores[setup.chores.size..] == if replaced is none { [chore] } else { [] }
  }

  // A chore that's gone can't be changed. Any that the day has can be, if it keeps its name.
  claim if replaced is not none and setup.chores.all(other => replaced != other.name) {
    fails
  } else if replaced == chore.name {
    succeeds
  } else {
    fails
      == (setup.chores.any(
        other => replaced != other.name
          and unicode.name_key(other.name) == unicode.name_key(chore.name)
      ) or (setup.chores.size == 16 and replaced is none))
  }

  var listed = copy setup.chores
  match replaced {
    some(name) => listed[place_of(setup, name)] = chore
    none => listed.push(chore)
  }

  // A day from a file may have both "Clock" and "clock", so only a new name is compared.
  if replaced != chore.name {
    key = unicode.name_key(chore.name)
    if setup.chores.any(other => replaced != other.name and unicode.name_key(other.name) == key) {
      fail Refusal.name_taken
    }
  }

  if listed.size > max_chores { fail Refusal.too_many_chores }
  Setup { ..setup, chores: listed }
}

pub fn without_chore(setup: Setup, name: Str) -> Setup {
  claim fails == setup.chores.all(chore => chore.name != name)

  // It leaves the day that "Saved if dropped" is about.
  claim if succeeds {
    setup.differs_only_in_chores(result) and every index, chore in setup.chores {
      if chore.name == name { result.chores == setup.chores.without(index) }
    }
  }

  index = place_of(setup, name)
  Setup { ..setup, chores: setup.chores[..index] + setup.chores[index + 1..] }
}
