// The parts that the page's forms share. Each form has one `problem`, which is what it says is
// wrong, or else is empty.
import widgets/dialog
import ../rules/whole_numbers { Range, wanted_in }

// A plain Dialog would close at a stray click outside it, and lose what was typed.
pub view FormDialog(
  title: Str,
  edit problem: Text,
  on.save,
  on.close,
  children: view(),
  more_buttons: view(),
) {
  <dialog.AlertDialog aria-label={title} on.close={on.close()}>
    <form on.submit={on.save()} on.input={@problem = ""}>
      <h2>{title}</h2>
      children()
      if not @problem.is_empty() { <p class="alert danger" role="alert">{@problem}</p> }
      <footer>
        more_buttons()
        <button type="button" on.click={on.close()}>"Cancel"</button>
        <button class="primary">"Save"</button>
      </footer>
    </form>
  </dialog.AlertDialog>
}

// Tie it to an optional of a ranged type, as in `value={edit @pages}`, and give it that type's
// range, as in `range={range_of<Pages>}`.
pub view WholeField(name: Str, unit: Str = "", range: Range, edit problem: Text, ...WholeInput) {
  <label>
    if unit.is_empty() { {name} } else { "{name} ({unit})" }
    <WholeInput name={name} range={range} problem={edit @problem} .../>
  </label>
}

// The same without its label. Text that the tied type doesn't allow stops the form from being sent.
pub view WholeInput(name: Str, range: Range, edit problem: Text, ...input) {
  <input inputmode="numeric" on.invalid.prevent={@problem = wanted_in(name, range)} .../>
}
