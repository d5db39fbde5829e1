// The page's title, and the buttons that act on the whole day.
import icons { Icon }
import uploads
import widgets/menus
import ../bench
import ../commands
import ../copies
import ../rules/examples { Example }
import ./search_panel { go_to_search }

pub view Toolbar() {
  <header class="masthead">
    <hgroup>
      <h1>"Sharing an e-reader's wakeups"</h1>
      <p>
        "Chores that can wait a little wake the device together, so it sleeps longer and deeper."
      </p>
    </hgroup>
    <div class="tools">
      <button class="find-life" on.click={go_to_search()}>
        <Icon name={icons.battery_plus}/>"Find more battery life"
      </button>
      <button
        class="icon ghost"
        aria-label="Undo"
        data-tip="Undo"
        disabled={not bench.can_undo}
        on.click={bench.undo()}
      >
        <Icon name={icons.undo_2}/>
      </button>
      <button
        class="icon ghost"
        aria-label="Redo"
        data-tip="Redo"
        disabled={not bench.can_redo}
        on.click={bench.redo()}
      >
        <Icon name={icons.redo_2}/>
      </button>
      <uploads.FileButton
        class="icon ghost"
        aria-label="Open a saved day"
        data-tip="Open a saved day"
        accept=".json"
        multiple={false}
        on.files={for file in value { copies.open_file(file) }}
      >
        <Icon name={icons.folder_open}/>
      </uploads.FileButton>
      <button
        class="icon ghost"
        aria-label="Save this day to a file"
        data-tip="Save this day to a file"
        on.click={copies.save_file()}
      >
        <Icon name={icons.download}/>
      </button>
      <button
        class="icon ghost"
        aria-label="How it works"
        data-tip="How it works"
        on.click={commands.show_help(true)}
      >
        <Icon name={icons.circle_question_mark}/>
      </button>
      <DayMenu/>
    </div>
  </header>
}

view DayMenu() {
  <menus.Menu>
    view label() { <Icon name={icons.book_open}/>"Examples" }
    for example in Example.all {
      <menus.MenuItem aria-label={example.label} on.click={copies.open_example(example)}>
        <span class="example">{example.label}<small>{example.summary}</small></span>
      </menus.MenuItem>
    }
  </menus.Menu>
}
