// A chore as it stands in a form, where anything may still be blank.
import unicode
import ./chores { Chore, DueRange, Millijoules, Name, Period, Slack }
import ./clock { minute, parse_time, time_text }
import ./drafts { updated }
import ./refusals { Refusal }

pub data ChoreDraft {
  name: Text = "",
  period: Period? = 30,
  slack: Slack? = 5,
  first_due: Text = "00:00",
  needs_radio: Bool = false,
  work: Millijoules? = 50,
  most_slack: Slack? = none,
  earliest_due: Text = "",
  latest_due: Text = "",
}

pub fn ChoreDraft.of(chore: Chore) -> ChoreDraft {
  ChoreDraft {
    name: chore.name,
    period: chore.period,
    slack: chore.slack,
    first_due: time_text(chore.first_due * minute),
    needs_radio: chore.needs_radio,
    work: chore.work,
    most_slack: chore.most_slack,
    earliest_due: chore.due_range.map(range => time_text(range.earliest * minute)) else "",
    latest_due: chore.due_range.map(range => time_text(range.latest * minute)) else "",
  }
}

pub fn ChoreDraft.caught_up(self, opened: ChoreDraft, newest: ChoreDraft) -> ChoreDraft {
  ChoreDraft {
    name: updated(@name, opened.name, newest.name),
    period: updated(@period, opened.period, newest.period),
    slack: updated(@slack, opened.slack, newest.slack),
    first_due: updated(@first_due, opened.first_due, newest.first_due),
    needs_radio: updated(@needs_radio, opened.needs_radio, newest.needs_radio),
    work: updated(@work, opened.work, newest.work),
    most_slack: updated(@most_slack, opened.most_slack, newest.most_slack),
    earliest_due: updated(@earliest_due, opened.earliest_due, newest.earliest_due),
    latest_due: updated(@latest_due, opened.latest_due, newest.latest_due),
  }
}

pub fn ChoreDraft.to_chore(self) -> Chore {
  name = Name.of(Text(unicode.trim(@name))) else fail Refusal.bad_name
  first_due = parse_time(@first_due) else fail Refusal.blank_field
  (some(period), some(slack), some(work)) = (@period, @slack, @work) else fail Refusal.blank_field
  if slack >= period { fail Refusal.too_much_slack(period) }
  if @most_slack is some(most) and most >= period { fail Refusal.too_high_a_limit(period) }
  Chore {
    name,
    period,
    slack,
    first_due,
    needs_radio: @needs_radio,
    work,
    most_slack: @most_slack,
    due_range: @to_due_range(),
  }
}

fn ChoreDraft.to_due_range(self) -> DueRange? {
  if @earliest_due.is_empty() and @latest_due.is_empty() { return none }
  earliest = parse_time(@earliest_due) else fail Refusal.half_a_range
  latest = parse_time(@latest_due) else fail Refusal.half_a_range
  if earliest > latest { fail Refusal.backwards_range }
  DueRange { earliest, latest }
}
