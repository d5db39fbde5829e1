// The page's title, and the buttons that act on the whole day.
import icons { Icon }
import widgets/menus
import ../bench
import ../rules/examples { Example }

pub view Toolbar() {
  <header class="masthead">
    <hgroup>
      <h1>"Sharing an e-reader's wakeups"</h1>
      <p>
        "Chores that can wait a little wake the device together, so it sleeps longer and deeper."
      </p>
    </hgroup>
    <div class="tools"><DayMenu/></div>
  </header>
}

view DayMenu() {
  <menus.Menu>
    view label() { <Icon name={icons.book_open}/>"Days" }
    for example in Example.all {
      <menus.MenuItem aria-label={example.label} on.click={bench.open(example.setup())}>
        <span class="example">{example.label}<small>{example.summary}</small></span>
      </menus.MenuItem>
    }
  </menus.Menu>
}
