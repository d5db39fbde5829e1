// A day's copies outside the browser's storage, which are the examples and files. The browser keeps
// just one day, so before a copy replaces one that has no copy of its own, the page asks.
import browser
import json
import widgets/dialog
import widgets/toasts
import ./bench
import ./rules/day { Day }
import ./rules/examples { Example }

const max_file_size = 1_000_000

// The day that this tab last opened from a file. A download doesn't count, since the page isn't
// told whether it was kept.
var last_from_file: Day? = none

pub action open_file(file: File) {
  queue if running

  text = if Files.size(file) <= max_file_size { await Files.read_text(file) } else { none }
  day = json.decode<Day>(text else "") catch _ {
    return toasts.show("“{Files.name(file)}” isn't a day that this page saved.", kind: :error)
  }

  if await open_if_agreed(day, Files.name(file)) { @last_from_file = day }
}

pub action open_example(example: Example) {
  queue if running

  _ = await open_if_agreed(example.day(), example.label)
}

pub fn save_file() {
  Files.download(File([json.pretty(json.encode(bench.current))], "e-reader-day.json"))
}

// Returns false if the person would rather keep the day that they have.
fn open_if_agreed(day: Day, name: Str) -> Bool {
  had = bench.newest()
  if day != had {
    if not await may_replace(had, name) { return false }
    toasts.show("Opened “{name}”. Undo brings back the day you had.")
  }

  bench.replace_day(day)
  true
}

fn may_replace(had: Day, name: Str) -> Bool {
  if has_another_copy(had) { return true }
  await dialog.confirm(
    "Replace your day with “{name}”?",
    detail: "Undo only brings it back until this tab is closed or reloaded. To keep it, save it to a file first. The page asks even then, since it can't tell whether a download was kept.",
    accept: "Replace it",
    is_destructive: true,
  )
}

fn has_another_copy(day: Day) -> Bool {
  @last_from_file == day or Example.all.any(example => example.day() == day)
}
