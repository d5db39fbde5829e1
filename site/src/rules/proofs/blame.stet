// Lemmas for the table of chores.
part of blame

spec fn is_forced_by_another(wakeup: Wakeup, chore: Int, plan: Plan) -> Bool {
  wakeup.forced_by is some(cause)
    and plan.runs.get(cause) is some(run)
    and run.occurrence.chore != chore
}

// The timers that other chores force are in windows that don't overlap, so each still needs its
// own.
proof fn dropping_saves_at_most_those_forced(chore: Size, day: Day, plan: Plan) {
  require day.has_plan(plan) and chore < day.chores.size
  claim fewest.needs_at_least(
    plan.timer_count() - timers_forced_by(chore, plan),
    day.chores.without(chore),
    page_turns(day.spells),
  )

  spec turns = page_turns(day.spells)
  spec found = plan.runs.map(run => run.occurrence)
  spec spared = plan.wakeups.count(wakeup => is_forced_by_another(wakeup, chore, plan))
  prove spared == plan.timer_count() - timers_forced_by(chore, plan)
  prove every run in plan.runs { chores.is_called_for(day.chores, run.occurrence) }
  prove fewest.keep_the_rules(plan.wakeups, found, day.chores, turns)
  prove every rival: List<Int> {
    if fewest.is_enough(rival, day.chores.without(chore), turns) { spared <= rival.size }
  } by {
    // The rival serves each of the other chores, though dropping one has moved some in the list.
    prove every index, other in day.chores {
      index == chore or fewest.is_covered(other, rival, turns)
    } by {
      prove index == chore
        or identical(
          other,
          day.chores.without(chore)[if index < chore { index } else { index - 1 }],
        )
    }

    fewest.rival_needs_as_many(
      plan.wakeups,
      found,
      day.chores,
      turns,
      rival,
      wakeup => is_forced_by_another(wakeup, chore, plan),
    )
  }
}

proof fn all_are_blamed(blames: [Blame], day: Day, plan: Plan) {
  require day.has_plan(plan) and blames.size == day.chores.size
  require every chore, blame in blames {
    blame.forced == timers_forced_by(chore, plan)
      and blame.radio_starts == starts_forced_by(chore, plan)
  }

  claim blames.sum(blame => blame.forced) == plan.timer_count()
  claim blames.sum(blame => blame.radio_starts) == plan.radio_starts.size

  prove every run in plan.runs { run.occurrence.chore < blames.size }

  blames_add_up(blames, plan, blames.size)
}

proof fn blames_add_up(blames: [Blame], plan: Plan, count: Int) {
  require 0 <= count <= blames.size
  require every chore, blame in blames {
    blame.forced == timers_forced_by(chore, plan)
      and blame.radio_starts == starts_forced_by(chore, plan)
  }

  claim blames[..count].sum(blame => blame.forced) == plan.wakeups.count(
    wakeup => wakeup.forced_by is some(cause) and plan.runs[cause].occurrence.chore < count
  )
  claim blames[..count].sum(blame => blame.radio_starts)
    == plan.radio_starts.count(start => plan.runs[start.forced_by].occurrence.chore < count)

  if count > 0 { blames_add_up(blames, plan, count - 1) }
}
