// The page's title, and the buttons that act on the whole day.
import browser
import icons { Icon }
import json
import uploads
import widgets/menus
import widgets/toasts
import ../bench
import ../commands
import ../rules/examples { Example }
import ../rules/setup { Setup }

const max_file_size = 1_000_000

fn open(day: Setup, name: Str) {
  if day != bench.current {
    toasts.show("Opened “{name}”. Undo brings back the day you had.")
  }

  bench.open(day)
}

action open_file(file: File) {
  queue if running

  text = if Files.size(file) <= max_file_size { await Files.read_text(file) } else { none }
  day = json.decode<Setup>(text else "") catch _ {
    return toasts.show("“{Files.name(file)}” isn't a day that this page saved.", kind: :error)
  }

  open(day, Files.name(file))
}

fn save_file() {
  Files.download(File([json.pretty(json.encode(bench.current))], "e-reader-day.json"))
}

pub view Toolbar() {
  <header class="masthead">
    <hgroup>
      <h1>"Sharing an e-reader's wakeups"</h1>
      <p>
        "Chores that can wait a little wake the device together, so it sleeps longer and deeper."
      </p>
    </hgroup>
    <div class="tools">
      <button
        class="icon ghost"
        aria-label="Undo"
        data-tip="Undo"
        disabled={not bench.can_undo}
        on.click={bench.undo()}
      >
        <Icon name={icons.undo_2}/>
      </button>
      <button
        class="icon ghost"
        aria-label="Redo"
        data-tip="Redo"
        disabled={not bench.can_redo}
        on.click={bench.redo()}
      >
        <Icon name={icons.redo_2}/>
      </button>
      <uploads.FileButton
        class="icon ghost"
        aria-label="Open a saved day"
        data-tip="Open a saved day"
        accept=".json"
        multiple={false}
        on.files={for file in value { open_file(file) }}
      >
        <Icon name={icons.folder_open}/>
      </uploads.FileButton>
      <button
        class="icon ghost"
        aria-label="Save this day to a file"
        data-tip="Save this day to a file"
        on.click={save_file()}
      >
        <Icon name={icons.download}/>
      </button>
      <button
        class="icon ghost"
        aria-label="How it works"
        data-tip="How it works"
        on.click={commands.show_help(true)}
      >
        <Icon name={icons.circle_question_mark}/>
      </button>
      <DayMenu/>
    </div>
  </header>
}

view DayMenu() {
  <menus.Menu>
    view label() { <Icon name={icons.book_open}/>"Examples" }
    for example in Example.all {
      <menus.MenuItem aria-label={example.label} on.click={open(example.setup(), example.label)}>
        <span class="example">{example.label}<small>{example.summary}</small></span>
      </menus.MenuItem>
    }
  </menus.Menu>
}
