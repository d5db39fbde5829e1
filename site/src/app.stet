import widgets/dialog
import widgets/toasts
import widgets/tooltips
import ./bench
import ./commands
import ./gestures
import ./views/chore_dialog { ChoreDialog }
import ./views/chore_table { ChoreTable }
import ./views/energy_bill { EnergyBill }
import ./views/help { Help }
import ./views/limits { Limits }
import ./views/loosener { Loosener }
import ./views/overview { Overview }
import ./views/page_turns { PageTurns }
import ./views/reasons { Reasons }
import ./views/scoreboard { Scoreboard }
import ./views/search_panel { SearchPanel }
import ./views/timeline { Legend, Timeline, ZoomButtons }
import ./views/toolbar { Toolbar }
import ./views/transport { Transport }

view Page() {
  <main
    class="desk"
    on.keydown={commands.press(event)}
    on.pointerdown={gestures.note_press(event)}
    on.pointerup={gestures.note_release(event)}
  >
    <Toolbar/>
    if bench.is_unreadable {
      <p class="alert danger" role="alert">
        "The day that was last kept in this browser can't be read, so it isn't the one shown. Your next change will move it to “day.unread” in the browser's storage."
      </p>
    }
    <Scoreboard/>
    <div class="with-sidebar">
      <div class="pile">
        <section class="sheet stepper" aria-label="Timeline">
          <div class="spread"><Transport/><ZoomButtons/></div>
          <Overview/>
          <Timeline/>
          <Legend/>
        </section>
        <Reasons/>
      </div>
      <div class="pile sidebar"><Loosener/><PageTurns/></div>
    </div>
    <div class="with-sidebar"><SearchPanel/><Limits/></div>
    <div class="with-sidebar"><ChoreTable/><EnergyBill/></div>
    <ChoreDialog/>
    if commands.shows_help { <Help/> }
    <dialog.ConfirmDialog/>
    <toasts.ToastList/>
    <tooltips.Tooltips/>
  </main>
}
