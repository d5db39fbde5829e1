// Runs the search for battery life, and holds its results. That takes a worker, so that the page
// stays usable.
import worker
import ./bench
import ./rules/day { Day }
import ./rules/energy { Totals }
import ./rules/proposal { Proposal, TargetDays }
import ./rules/search { Progress, Ranking, Search }

// That takes under a tenth of a second, even with the fullest day.
const trials_at_a_time = 32

// How far a proposal has got.
pub data SoFar { steps: Int, totals: Totals }

pub type Stage =
  | idle
  | searching(progress: Progress, so_far: SoFar?)
  | stopped
  | no_worker
  | suggested(Ranking)
  | proposed(Proposal)
  | applied
  | outdated

pub var stage = Stage.idle

// The day that `stage` is about.
var studied: Day? = none

task drop_old_results {
  restart on bench.current

  if @studied is some(day) and day != bench.current {
    end_with(if @stage is :applied { :idle } else { :outdated })
  }
}

fn end_with(last: Stage) {
  run_search.stop()
  (@stage, @studied) = (last, none)
}

pub fn suggest() { run_search(none) }
pub fn propose(target: TargetDays) { run_search(target) }
pub fn stop() { end_with(:stopped) }
pub fn discard() { end_with(:idle) }

action run_search(target: TargetDays?) {
  restart if running

  day = bench.newest()
  @studied = day
  @stage = await results_for(day, target) else :no_worker
}

fn results_for(day: Day, target: TargetDays?) -> Stage? {
  days = target else return :suggested(try await rank(day, none))
  var built = Proposal(day, days)
  while built.outcome() is none {
    so_far = SoFar { steps: built.steps.size, totals: built.totals }
    built.extend(try await rank(built.day, so_far))
  }

  :proposed(built)
}

// This is none if the browser couldn't load the worker.
fn rank(day: Day, so_far: SoFar?) -> Ranking? {
  var progress = Progress { tried: 0, total: 1 }
  @stage = :searching(progress, so_far)
  var remote = try await worker.keep(() => Search(day))
  while progress.tried < progress.total {
    progress = await remote.run((edit search) => search.advance(trials_at_a_time))
    @stage = :searching(progress, so_far)
  }

  await remote.run((edit search) => search.ranking())
}

data DayChanged {}

// A tab that was frozen only finds out here that another has changed the day.
pub fn apply(better: Day) {
  bench.change(day => if @studied == day { better } else { fail DayChanged {} }) catch _ {
    return end_with(:outdated)
  }

  (@stage, @studied) = (:applied, better)
}
