// The reasons for which a form or an edit can be refused, and what the page says for each.
import ./clock { minutes_text }
import ./day { max_chores, max_pages }
import ./sleep { Depth }

pub type Refusal =
  | blank_field
  | past_midnight
  | too_many_pages
  | already_turned
  | bad_name
  | name_taken
  | chore_gone(name: Text)
  | too_much_slack(period: Int)
  | too_high_a_limit(period: Int)
  | half_a_range
  | backwards_range
  | too_many_chores
  | not_deeper(deeper: Depth, lighter: Depth)

pub table message_for(refusal: Refusal) -> Text {
  :blank_field                 => "Fill in every field."
  :past_midnight               => "Page turns have to be over by midnight."
  :too_many_pages              => "A day's spells of reading can add up to {max_pages.with_commas()} pages."
  :already_turned              => "The day already has those page turns."
  :bad_name                    => "Give the chore a short name."
  :name_taken                  => "Another chore has that name."
  :chore_gone(name)            => "Another tab has renamed or deleted “{name}”, so nothing was changed."
  :too_much_slack(period)      => "It has to start before it's due again, so it can be up to {minutes_text(period - 1)} late."
  :too_high_a_limit(period)    => "The most slack has to be below the period, so it can be up to {minutes_text(period - 1)}."
  :half_a_range                => "Give both the earliest and the latest first due, or leave both blank."
  :backwards_range             => "The earliest first due can't be after the latest."
  :too_many_chores             => "A day can have up to {max_chores} chores."
  :not_deeper(deeper, lighter) => "{deeper.label} has to draw less power than {lighter.label}, and cost at least as much to enter and leave."
}
