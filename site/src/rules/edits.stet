// The edits that a person can make to a day's reading and chores, and just when each is refused.
import unicode
import ./chores { Chore }
import ./clock { seconds_in_day }
import ./day { Day, max_chores, max_pages }
import ./reading { Pace, Pages, Spell, is_turned, page_turns }
import ./refusals { Refusal }

pub fn with_spell(day: Day, start: Size, pages: Pages, pace: Pace) -> Day {
  // The day gains just these page turns, and is only refused if they don't fit or add nothing.
  claim if succeeds {
    identical(result.chores, day.chores)
      and identical(result.hardware, day.hardware)
      and is_permutation(result.spells, day.spells + [Spell { start, pages, pace }])
  }

  claim fails
    == (start + (pages - 1) * pace >= 86_400
      or day.spells.sum(spell => spell.pages) + pages > 2000
      or every page in 0..pages { is_turned(day.spells, start + page * pace) })

  if start + (pages - 1) * pace >= seconds_in_day { fail Refusal.past_midnight }
  if day.spells.sum(spell => spell.pages) + pages > max_pages { fail Refusal.too_many_pages }

  spells = day.spells + [Spell { start, pages, pace }]
  proof reading.adds_nothing_if_turned(day.spells, spells, Spell { start, pages, pace })
  if page_turns(spells) == page_turns(day.spells) { fail Refusal.already_turned }
  Day { ..day, spells: spells.sorted_by(spell => spell.start) }
}

pub fn without_spell(day: Day, index: Size) -> Day {
  require index < day.spells.size
  claim identical(result.chores, day.chores) and identical(result.hardware, day.hardware)
  claim result.spells == day.spells.without(index)

  Day { ..day, spells: day.spells[..index] + day.spells[index + 1..] }
}

// A form knows its chore by name, and the day may no longer have that name.
pub fn place_of(day: Day, name: Str) -> Size {
  day.chores.find_where(chore => chore.name == name) else fail Refusal.chore_gone(name)
}

// Puts the chore in place of the one called `replaced`, or at the end if that's none.
pub fn with_chore(day: Day, chore: Chore, replaced: Text?) -> Day {
  // Only a new chore makes the list longer. No other chore is changed or moved, since their order
  // settles ties of blame.
  claim if succeeds {
    day.differs_only_in_chores(result)
      and (every index, other in day.chores {
        result.chores.get(index) == if replaced == other.name { chore } else { other }
      })
      and result.chores[day.chores.size..] == if replaced is none { [chore] } else { [] }
  }

  // A chore that's gone can't be changed. Any that the day has can be, if it keeps its name.
  claim if replaced is not none and day.chores.all(other => replaced != other.name) {
    fails
  } else if replaced == chore.name {
    succeeds
  } else {
    fails
      == (day.chores.any(
        other => replaced != other.name
          and unicode.name_key(other.name) == unicode.name_key(chore.name)
      ) or (day.chores.size == 16 and replaced is none))
  }

  var listed = copy day.chores
  match replaced {
    some(name) => listed[place_of(day, name)] = chore
    none => listed.push(chore)
  }

  // A day from a file may have both "Clock" and "clock", so only a new name is compared.
  if replaced != chore.name {
    key = unicode.name_key(chore.name)
    if day.chores.any(other => replaced != other.name and unicode.name_key(other.name) == key) {
      fail Refusal.name_taken
    }
  }

  if listed.size > max_chores { fail Refusal.too_many_chores }
  Day { ..day, chores: listed }
}

pub fn without_chore(day: Day, name: Str) -> Day {
  claim fails == day.chores.all(chore => chore.name != name)

  // It leaves the day that "Saved if dropped" is about.
  claim if succeeds {
    day.differs_only_in_chores(result) and every index, chore in day.chores {
      if chore.name == name { result.chores == day.chores.without(index) }
    }
  }

  index = place_of(day, name)
  Day { ..day, chores: day.chores[..index] + day.chores[index + 1..] }
}
