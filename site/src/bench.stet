// The day that's being studied, and all that follows from it. It's kept in the browser.
import storage
import extra/undo { History }
import ./rules/blame
import ./rules/day { Day }
import ./rules/energy { Totals }
import ./rules/examples { Example }
import ./rules/plan { Run }

live saved = storage.slot("day", Example.commuter.day(), on.outside_change: forget_changes())
var history = History<Day>.new()
var chosen_name: Text? = none

// A slider sends many values, so the day from before them is kept here until some other change.
data Slide { chore: Text, from: Day }

var slide: Slide? = none

// The figures from before the last change.
pub var earlier_totals: Totals? = none

pub live current: Day = @saved.value
pub live is_unreadable = @saved.is_unreadable
pub live can_undo = @history.can_undo() or @slide is not none
pub live can_redo = @history.can_redo() and @slide is none

pub live plan = @current.plan()
pub live totals = energy.totals(@current, @plan)
pub live blames = blame.blame_each(@current, @plan)

live punctual = @current.punctual()
pub live punctual_totals = energy.totals(@punctual, @punctual.plan())

// The chore that's being loosened. Until one is chosen, it's the one that forces the most wakeups.
pub live chosen: Int? =
  @current.chores.find_where(chore => @chosen_name == chore.name) else @costliest

live costliest = @blames.find_where(it => @blames.all(other => other.forced <= it.forced))

pub fn choose(name: Str) { @chosen_name = name }

// A tab that was frozen may have missed another's saves, so this may not be the day that's drawn.
pub fn newest() -> Day {
  @saved.read_again()
  @current
}

// An edit is a function, so that it's always made to the newest day.
pub fn change<E>(edited: fn(Day) -> Day fails E) fails E {
  next = edited(newest())
  if next == @current { return }
  end_slide()
  @history.record(@current)
  move_to(next)
}

// Puts another day in this one's place, whose figures it would mean nothing to compare. This never
// asks, so go through copies.stet, which does.
pub fn replace_day(day: Day) {
  change(_ => day)
  (@earlier_totals, @chosen_name) = (none, none)
}

pub fn loosen(name: Str, slack: Int) {
  change(day => with_slack(day, name, slack))
  choose(name)
}

// Like `loosen`, but a run of these on one chore is one step to undo, or none if it ends where it
// began.
pub fn slide_to(name: Str, slack: Int) {
  next = with_slack(newest(), name, slack)
  if next == @current { return }
  if @slide?.chore != name {
    end_slide()
    (@slide, @earlier_totals) = (Slide { chore: name, from: @current }, @totals)
  }

  @saved.set(next)
  if @slide?.from == next { @slide = none }
  choose(name)
}

fn end_slide() {
  if @slide.take() is some(slide) { @history.record(slide.from) }
}

// Another tab may have deleted the chore, or made it too frequent for this slack.
fn with_slack(day: Day, name: Str, slack: Int) -> Day {
  chore = day.chores.find_where(it => it.name == name and slack < it.period) else return day
  day.with_slack(chore, slack)
}

pub fn undo() {
  var day = newest()
  end_slide()
  if @history.undo(edit day) { move_to(day) }
}

pub fn redo() {
  var day = newest()
  end_slide()
  if @history.redo(edit day) { move_to(day) }
}

fn move_to(day: Day) {
  @earlier_totals = @totals
  @saved.set(day)
}

// Undo mustn't erase what was done in another tab.
fn forget_changes() {
  @history.clear()
  (@earlier_totals, @slide) = (none, none)
}

pub fn name_of(run: Run) -> Text { @current.chores[run.occurrence.chore].name }
