// The page's title, and the buttons that act on the whole day.
import browser
import icons { Icon }
import json
import uploads
import widgets/dialog
import widgets/menus
import widgets/toasts
import ../bench
import ../commands
import ../rules/examples { Example }
import ../rules/setup { Setup }
import ./savings { go_to_savings }

const max_file_size = 1_000_000

// The day that was last opened from a file. A download doesn't count, since the page isn't told
// whether it was kept.
var filed: Setup? = none

fn has_another_copy(day: Setup) -> Bool {
  @filed == day or Example.all.any(example => example.setup() == day)
}

fn may_replace(had: Setup, name: Str) -> Bool {
  if has_another_copy(had) { return true }
  await dialog.confirm(
    "Replace your day with “{name}”?",
    detail: "Undo only brings it back until this tab is closed or reloaded. To keep it, save it to a file first. The page asks even then, since it can't tell whether a download was kept.",
    accept: "Replace it",
    is_destructive: true,
  )
}

// Returns false if the person would rather keep the day that they have.
fn open(day: Setup, name: Str) -> Bool {
  had = bench.newest()
  if day != had {
    if not await may_replace(had, name) { return false }
    toasts.show("Opened “{name}”. Undo brings back the day you had.")
  }

  bench.open(day)
  true
}

action open_file(file: File) {
  queue if running

  text = if Files.size(file) <= max_file_size { await Files.read_text(file) } else { none }
  day = json.decode<Setup>(text else "") catch _ {
    return toasts.show("“{Files.name(file)}” isn't a day that this page saved.", kind: :error)
  }

  if await open(day, Files.name(file)) { @filed = day }
}

action open_example(example: Example) {
  queue if running

  _ = await open(example.setup(), example.label)
}

fn save_file() {
  Files.download(File([json.pretty(json.encode(bench.current))], "e-reader-day.json"))
}

pub view Toolbar() {
  <header class="masthead">
    <hgroup>
      <h1>"Sharing an e-reader's wakeups"</h1>
      <p>
        "Chores that can wait a little wake the device together, so it sleeps longer and deeper."
      </p>
    </hgroup>
    <div class="tools">
      <button class="savings" on.click={go_to_savings()}>
        <Icon name={icons.battery_plus}/>"Find more battery life"
      </button>
      <button
        class="icon ghost"
        aria-label="Undo"
        data-tip="Undo"
        disabled={not bench.can_undo}
        on.click={bench.undo()}
      >
        <Icon name={icons.undo_2}/>
      </button>
      <button
        class="icon ghost"
        aria-label="Redo"
        data-tip="Redo"
        disabled={not bench.can_redo}
        on.click={bench.redo()}
      >
        <Icon name={icons.redo_2}/>
      </button>
      <uploads.FileButton
        class="icon ghost"
        aria-label="Open a saved day"
        data-tip="Open a saved day"
        accept=".json"
        multiple={false}
        on.files={for file in value { open_file(file) }}
      >
        <Icon name={icons.folder_open}/>
      </uploads.FileButton>
      <button
        class="icon ghost"
        aria-label="Save this day to a file"
        data-tip="Save this day to a file"
        on.click={save_file()}
      >
        <Icon name={icons.download}/>
      </button>
      <button
        class="icon ghost"
        aria-label="How it works"
        data-tip="How it works"
        on.click={commands.show_help(true)}
      >
        <Icon name={icons.circle_question_mark}/>
      </button>
      <DayMenu/>
    </div>
  </header>
}

view DayMenu() {
  <menus.Menu>
    view label() { <Icon name={icons.book_open}/>"Examples" }
    for example in Example.all {
      <menus.MenuItem aria-label={example.label} on.click={open_example(example)}>
        <span class="example">{example.label}<small>{example.summary}</small></span>
      </menus.MenuItem>
    }
  </menus.Menu>
}
