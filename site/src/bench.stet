// The day that's being studied, and all that follows from it. It's kept in the browser.
import storage
import extra/undo { History }
import ./rules/blame
import ./rules/energy { Totals }
import ./rules/examples { Example }
import ./rules/plan { Run }
import ./rules/setup { Setup }

live saved = storage.slot("day", Example.commuter.setup(), on.outside_change: forget_changes())
var history = History<Setup>.new()
var chosen_name: Text? = none

// The chore whose slack was the last thing to change.
var loosening: Text? = none

// The figures from before the last change.
pub var earlier_totals: Totals? = none

pub live current: Setup = @saved.value
pub live is_unreadable = @saved.is_unreadable
pub live can_undo = @history.can_undo()
pub live can_redo = @history.can_redo()

pub live plan = @current.plan()
pub live totals = energy.totals(@current, @plan)
pub live blames = blame.blame_each(@current, @plan)

live punctual = @current.punctual()
pub live punctual_totals = energy.totals(@punctual, @punctual.plan())

// The chore that's being loosened. Until one is chosen, it's the one that forces the most wakeups.
pub live chosen: Int? =
  @current.chores.find_where(chore => @chosen_name == chore.name) else @costliest

live costliest = @blames.find_where(it => @blames.all(other => other.forced <= it.forced))

pub fn choose(name: Str) { @chosen_name = name }

// A tab that was frozen may have missed another's saves, so this may not be the day that's drawn.
pub fn newest() -> Setup {
  @saved.read_again()
  @current
}

// An edit is a function, so that it's always made to the newest day.
pub fn change<E>(edited: fn(Setup) -> Setup fails E) fails E {
  next = edited(newest())
  if next == @current { return }
  @history.record(@current)
  move_to(next)
}

// Opens another day, whose figures it would mean nothing to compare with this one's.
pub fn open(day: Setup) {
  change(_ => day)
  (@earlier_totals, @chosen_name) = (none, none)
}

// A slider sends many values, so a run of changes to one chore's slack is one step to undo.
pub fn loosen(name: Str, slack: Int) {
  // Another tab may have deleted the chore, or made it too frequent for this slack.
  chore = newest().chores.find_where(it => it.name == name and slack < it.period) else return
  next = @current.with_slack(chore, slack)
  if next == @current { return }
  if @loosening == name { @saved.set(next) } else { change(_ => next) }
  @loosening = name
  choose(name)
}

pub fn undo() {
  var day = newest()
  if @history.undo(edit day) { move_to(day) }
}

pub fn redo() {
  var day = newest()
  if @history.redo(edit day) { move_to(day) }
}

fn move_to(day: Setup) {
  (@earlier_totals, @loosening) = (@totals, none)
  @saved.set(day)
}

// Undo mustn't erase what was done in another tab.
fn forget_changes() {
  @history.clear()
  (@earlier_totals, @loosening) = (none, none)
}

pub fn name_of(run: Run) -> Text { @current.chores[run.occurrence.chore].name }
