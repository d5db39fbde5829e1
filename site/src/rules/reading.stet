// Page turns, which wake the device whatever its timers say.
import ./clock { seconds_in_day }
import ./wakeups { is_rising }

pub type Pages = Int where 1 <= it <= 500
pub type Pace = Int where 1 <= it <= 3600

// A spell of reading, with a page turn at `start` and then one every `pace` seconds.
pub data Spell { start: Int, pages: Pages, pace: Pace }
  where 0 <= start < seconds_in_day and start + (pages - 1) * pace < seconds_in_day

// Whether the reader turns a page at this time, in any of the spells.
pub spec fn is_turned(spells: [Spell], time: Int) -> Bool {
  any spell in spells { spell.turns_at(time) }
}

spec fn Spell.turns_at(self, time: Int) -> Bool {
  any page in 0..@pages { time == @start + page * @pace }
}

pub fn Spell.last_turn(self) -> Int { @start + (@pages - 1) * @pace }

fn Spell.turns(self) -> List<Int> {
  claim every time: Int { result.has(time) == @turns_at(time) }
  claim result.all(turn => 0 <= turn < seconds_in_day)

  List.filled_by(@pages, page => @start + page * @pace)
}

// The times of the day's page turns. Two that fall in the same second count as one.
pub fn page_turns(spells: [Spell]) -> List<Int> {
  claim never panics
  claim terminates
  claim every time: Int { result.has(time) == is_turned(spells, time) }
  claim is_rising(result) and result.all(turn => 0 <= turn < seconds_in_day)

  with_repeats = spells.flat_map(spell => spell.turns()).sorted()
  prove every time: Int { with_repeats.has(time) == is_turned(spells, time) }
  var turns = List<Int>()
  for done, turn in with_repeats {
    invariant every time: Int { turns.has(time) == with_repeats[..done].has(time) }

    if turn > (turns.last() else -1) { turns.push(turn) }
  }

  turns
}

// Whether a gap lies within one spell, from its first page turn to its last. The empty gap before
// a page at 00:00 doesn't.
pub fn is_between_pages(spells: [Spell], from: Int, to: Int) -> Bool {
  from < to and spells.any(spell => spell.start <= from and to <= spell.last_turn())
}

data Span { start: Int, end: Int }

// A day can have thousands of gaps and of spells, and a search plans it thousands of times. So
// this leaves out each spell that lies within an earlier one, which lets the rest be bisected.
pub type Spans { rising: List<Span> }
  claim every later in 0..@rising.size {
    every earlier in 0..later {
      @rising[earlier].start <= @rising[later].start and @rising[earlier].end < @rising[later].end
    }
  }

pub fn Spans.new(spells: [Spell]) -> Spans {
  claim every from: Int {
    every to: Int { result.cover(from, to) == is_between_pages(spells, from, to) }
  }

  var rising = List<Span>()
  by_start = spells.sorted_by(it => it.start)
  for done, spell in by_start {
    // Each span is a spell's, and each spell lies within a span.
    invariant every kept in rising {
      any it in by_start[..done] { it.start == kept.start and it.last_turn() == kept.end }
    }

    invariant every it in by_start[..done] {
      any kept in rising { kept.start <= it.start and it.last_turn() <= kept.end }
    }

    span = Span { start: spell.start, end: spell.last_turn() }
    if span.end > (rising.last()?.end else -1) { rising.push(span) }
  }

  Spans { rising }
}

pub fn Spans.cover(self, from: Int, to: Int) -> Bool {
  claim result == (from < to and @rising.any(span => span.start <= from and to <= span.end))

  begun = @rising.partition_point(span => span.start <= from)
  from < to and begun > 0 and to <= @rising[begun - 1].end
}

// One more spell leaves the page turns as they were only if the day has all of its own already.
pub proof fn adds_nothing_if_turned(before: [Spell], after: [Spell], added: Spell) {
  require identical(after, before + [added])
  claim (page_turns(after) == page_turns(before))
    == every page in 0..added.pages { is_turned(before, added.start + page * added.pace) }

  if every page in 0..added.pages { is_turned(before, added.start + page * added.pace) } {
    same_members_sorted(page_turns(after), page_turns(before), (a, b) => a < b)
  }
}

test "spells that overlap are merged in order" {
  late = Spell { start: 30, pages: 3, pace: 30 }
  early = Spell { start: 0, pages: 4, pace: 20 }
  expect page_turns([late, early]) == [0, 20, 30, 40, 60, 90]
  expect late.last_turn() == 90
}

test "the first and last seconds of the day can have page turns" {
  first = Spell { start: 0, pages: 1, pace: 1 }
  last = Spell { start: 86_398, pages: 2, pace: 1 }
  expect page_turns([last, first, first]) == [0, 86_398, 86_399]
}

// These are out of order. One lies within another, two overlap, and two have a single page.
test "a gap is between pages only if one spell has all of it" {
  spells = [(50, 2, 30), (0, 1, 5), (20, 2, 10), (10, 3, 25), (90, 1, 5)].map(
    ((start, pages, pace)) => Spell { start, pages, pace }
  )
  (from, to, is_between) = each(
    (0, 0, false),
    (0, 10, false),
    (10, 20, true),
    (30, 60, true),
    (50, 80, true),
    (49, 61, false),
    (80, 90, false),
    (90, 95, false),
  )

  expect is_between_pages(spells, from, to) == is_between
  expect Spans(spells).cover(from, to) == is_between
}
