// The day that's being studied, and all that follows from it. It's kept in the browser.
import storage
import extra/undo { History }
import ./rules/blame
import ./rules/energy
import ./rules/examples { Example }
import ./rules/plan { Run }
import ./rules/setup { Setup }

// Undo mustn't erase what was done in another tab.
live saved = storage.slot("day", Example.commuter.setup(), on.outside_change: @history.clear())
var history = History<Setup>.new()

pub live current: Setup = @saved.value
pub live can_undo = @history.can_undo()
pub live can_redo = @history.can_redo()

pub live plan = @current.plan()
pub live totals = energy.totals(@current, @plan)
pub live blames = blame.blame_each(@current, @plan)

live punctual = @current.punctual()
pub live punctual_totals = energy.totals(@punctual, @punctual.plan())

pub fn change(next: Setup) {
  if next == @current { return }
  @history.record(@current)
  @saved.set(next)
}

pub fn undo() {
  var day = copy @current
  if @history.undo(edit day) { @saved.set(day) }
}

pub fn redo() {
  var day = copy @current
  if @history.redo(edit day) { @saved.set(day) }
}

pub fn name_of(run: Run) -> Text { @current.chores[run.occurrence.chore].name }
