import widgets/dialog
import widgets/toasts
import widgets/tooltips
import ./commands
import ./views/chore_dialog { ChoreDialog }
import ./views/chore_table { ChoreTable }
import ./views/energy_bill { EnergyBill }
import ./views/help { Help }
import ./views/loosener { Loosener }
import ./views/overview { Overview }
import ./views/page_turns { PageTurns }
import ./views/reasons { Reasons }
import ./views/scoreboard { Scoreboard }
import ./views/timeline { Legend, Timeline, ZoomButtons }
import ./views/toolbar { Toolbar }
import ./views/transport { Transport }

view Page() {
  <main class="desk" on.keydown={commands.press(event)}>
    <Toolbar/>
    <Scoreboard/>
    <div class="with-sidebar">
      <div class="pile">
        <section class="sheet stepper" aria-label="Timeline">
          <div class="spread"><Transport/><ZoomButtons/></div>
          <Overview/>
          <Timeline/>
          <Legend/>
        </section>
        <Reasons/>
      </div>
      <div class="pile sidebar"><Loosener/><PageTurns/></div>
    </div>
    <div class="with-sidebar"><ChoreTable/><EnergyBill/></div>
    <ChoreDialog/>
    if commands.shows_help { <Help/> }
    <dialog.ConfirmDialog/>
    <toasts.ToastList/>
    <tooltips.Tooltips/>
  </main>
}
