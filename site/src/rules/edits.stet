// Changes that a person asks for, and the reasons for which one can be refused.
import ./clock { day }
import ./reading { Pace, Pages, Sitting, page_turns }
import ./setup { Setup, max_pages }

pub type Refusal = past_midnight | too_many_pages | already_turned

pub table message_for(refusal: Refusal) -> Text {
  :past_midnight  => "Page turns have to be over by midnight."
  :too_many_pages => "A day can have up to {max_pages.with_commas()} page turns."
  :already_turned => "The day already has those page turns."
}

pub fn with_sitting(setup: Setup, start: Size, pages: Pages, pace: Pace) -> Setup {
  if start + (pages - 1) * pace >= day { fail Refusal.past_midnight }
  if setup.sittings.sum(sitting => sitting.pages) + pages > max_pages {
    fail Refusal.too_many_pages
  }

  sittings = setup.sittings + [Sitting { start, pages, pace }]
  if page_turns(sittings) == page_turns(setup.sittings) { fail Refusal.already_turned }
  Setup { ..setup, sittings: sittings.sorted_by(sitting => sitting.start) }
}

pub fn without_sitting(setup: Setup, index: Size) -> Setup {
  Setup { ..setup, sittings: setup.sittings[..index] + setup.sittings[index + 1..] }
}
