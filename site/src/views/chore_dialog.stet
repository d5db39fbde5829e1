// The form in which a chore is added, changed or deleted.
import ../bench
import ../rules/chore_draft { ChoreDraft }
import ../rules/chores { Millijoules, Period, Slack }
import ../rules/day { Day }
import ../rules/edits
import ../rules/refusals { message_for }
import ../rules/whole_numbers { range_of }
import ./forms { FormDialog, WholeField }

// `replaced` is the name that the chore had when the form was opened, or none for a new one.
data Editing { replaced: Text?, draft: ChoreDraft }

var editing: Editing? = none

pub fn add_chore() { @editing = Editing { replaced: none, draft: ChoreDraft {} } }

pub fn edit_chore(name: Str) {
  chore = bench.current.chores.first_where(it => it.name == name) else return
  @editing = Editing { replaced: chore.name, draft: ChoreDraft.of(chore) }
}

pub view ChoreDialog() {
  if @editing is some(editing) {
    <ChoreForm replaced={editing.replaced} first={editing.draft} on.close={@editing = none}/>
  }
}

view ChoreForm(replaced: Text?, first: ChoreDraft, on.close) {
  var opened = first
  var draft = first
  var problem = ""

  fn catch_up(day: Day) {
    name = replaced else return
    newest = ChoreDraft.of(day.chores[edits.place_of(day, name)])
    (@draft, @opened) = (@draft.caught_up(@opened, newest), newest)
  }

  fn save() {
    bench.change(day => {
      catch_up(day)
      edits.with_chore(day, @draft.to_chore(), replaced)
    })

    bench.choose(@draft.to_chore().name)
    on.close()
  }

  fn delete(name: Str) {
    bench.change(day => edits.without_chore(day, name))
    on.close()
  }

  title = if replaced is none { "Add a chore" } else { "Edit a chore" }

  <FormDialog
    title={title}
    problem={edit @problem}
    on.save={save() catch refusal { @problem = message_for(refusal) }}
    on.close={on.close()}
  >
    <label>"Name" <input autofocus value={edit @draft.name}/></label>
    <div class="field-grid">
      <WholeField
        name="Every"
        unit="minutes"
        value={edit @draft.period}
        range={range_of<Period>}
        problem={edit @problem}
      />
      <WholeField
        name="May be late"
        unit="minutes"
        value={edit @draft.slack}
        range={range_of<Slack>}
        problem={edit @problem}
      />
      <label>"First due" <input type="time" value={edit @draft.first_due}/></label>
      <WholeField
        name="Energy a run"
        unit="mJ"
        value={edit @draft.work}
        range={range_of<Millijoules>}
        problem={edit @problem}
      />
    </div>
    <label>
      <input type="checkbox" role="switch" checked={edit @draft.needs_radio}/>"Needs the radio"
    </label>
    <LimitFields draft={edit @draft} problem={edit @problem}/>
    view more_buttons() {
      if replaced is some(name) {
        <button
          type="button"
          class="ghost danger delete"
          on.click={delete(name) catch refusal { @problem = message_for(refusal) }}
        >
          "Delete"
        </button>
      }
    }
  </FormDialog>
}

view LimitFields(edit draft: ChoreDraft, edit problem: Text) {
  <fieldset>
    <legend>"Limits for the search"</legend>
    <small class="muted">
      "It leaves a setting alone if its limit is blank. Your own edits aren't bound."
    </small>
    <div class="field-grid">
      <label>"Earliest first due" <input type="time" value={edit @draft.earliest_due}/></label>
      <label>"Latest first due" <input type="time" value={edit @draft.latest_due}/></label>
      <WholeField
        name="Most slack"
        unit="minutes"
        value={edit @draft.most_slack}
        range={range_of<Slack>}
        problem={edit @problem}
      />
      // Some browsers make it hard to empty a time field.
      <button
        type="button"
        on.click={
          (@draft.most_slack, @draft.earliest_due, @draft.latest_due) = (none, "", "")
          @problem = ""
        }
      >
        "Clear the limits"
      </button>
    </div>
  </fieldset>
}
