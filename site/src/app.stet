import ./views/overview { Overview }
import ./views/transport { Transport }
import ./views/scoreboard { Scoreboard }
import ./views/toolbar { Toolbar }

view Page() {
  <main class="desk">
    <Toolbar/>
    <Scoreboard/>
    <section class="sheet stack" aria-label="Timeline">
      <Transport/>
      <Overview/>
    </section>
  </main>
}
