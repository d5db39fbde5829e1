import widgets/toasts
import widgets/tooltips
import ./views/chore_table { ChoreTable }
import ./views/overview { Overview }
import ./views/reasons { Reasons }
import ./views/scoreboard { Scoreboard }
import ./views/timeline { Legend, Timeline, ZoomButtons }
import ./views/toolbar { Toolbar }
import ./views/transport { Transport }

view Page() {
  <main class="desk">
    <Toolbar/>
    <Scoreboard/>
    <section class="sheet stepper" aria-label="Timeline">
      <div class="spread"><Transport/><ZoomButtons/></div>
      <Overview/>
      <Timeline/>
      <Legend/>
    </section>
    <Reasons/>
    <ChoreTable/>
    <toasts.ToastList/>
    <tooltips.Tooltips/>
  </main>
}
