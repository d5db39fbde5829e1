import ./views/scoreboard { Scoreboard }
import ./views/toolbar { Toolbar }

view Page() {
  <main class="desk">
    <Toolbar/>
    <Scoreboard/>
  </main>
}
