// What the forms' whole-number fields take, to tell someone who has typed something else.
import fields

// Both ends are included.
pub data Range { least: Int, most: Int }

// This is read from the type's `where` as the page is built, so a range is only written there.
// Give that `where` no message of its own, or Stet hides its range.
pub const range_of<T: fields.Fields>: Range = {
  :checked(_, some(rule)) = fields.shape<T>() else panic("the type has no `where`")
  range = rule.range else panic("the type's `where` isn't a range")
  (some(least), some(most)) = (range.low, range.high) else panic("the range needs both its ends")
  Range { least, most }
}

pub fn wanted_in(field: Str, range: Range) -> Text {
  "“{field}” takes a whole number from {range.least} to {range.most.with_commas()}."
}
