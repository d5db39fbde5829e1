// The parts that the page's forms share. Each form has one `problem`, which is what it says is
// wrong, or else is empty.
import ../rules/whole_numbers { Range, wanted_in }

// Tie it to an optional of a ranged type, as in `value={edit @pages}`, and give it that type's
// range, as in `range={range_of<Pages>}`.
pub view WholeField(name: Str, unit: Str = "", range: Range, edit problem: Text, ...WholeInput) {
  <label>
    if unit.is_empty() { {name} } else { "{name} ({unit})" }
    <WholeInput name={name} range={range} problem={edit @problem} .../>
  </label>
}

// The same without its label. Text that the tied type doesn't allow stops the form from being sent.
pub view WholeInput(name: Str, range: Range, edit problem: Text, ...input) {
  <input inputmode="numeric" on.invalid.prevent={@problem = wanted_in(name, range)} .../>
}
