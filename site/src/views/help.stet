// How the plan is made, what it leaves out, and the keys.
import widgets/dialog
import widgets/shortcuts
import ../commands

pub view Help() {
  <dialog.Dialog aria-label="How it works" on.close={commands.show_help(false)}>
    <div class="help">
      <h2 tabindex="-1" autofocus>"How it works"</h2>
      <ol>
        <li>
          <b>"Find the deadline. "</b>
          "Each chore has a window, from when it's due until the latest that it may start. The device sleeps until the first window closes, or until a page is turned. No other plan has fewer timer wakeups."
        </li>
        <li>
          <b>"Gather the chores. "</b>
          "Every chore whose window is open joins in. Those that need the radio wait until one of them is at its last chance, and then share one start."
        </li>
        <li>
          <b>"Choose a sleep. "</b>
          "A deeper sleep draws less power, but costs more to enter and leave. It's chosen only if the gap repays that. During a spell of reading, it's also no deeper than “Sleep between pages”, which is set under “Edit costs”."
        </li>
      </ol>
      <p>
        <b>"To find more battery life, "</b>
        "give chores limits. The page tries each slack and first-due time within them, one change at a time, and lists those that save the most energy. For a target, it takes the best change again and again."
      </p>
      <p class="muted">
        "Chores take no time here, and the plan knows when pages will be turned. A real device has to guess that, so it would do somewhat worse. An edit plans the whole day again."
      </p>
      <shortcuts.Sheet commands={commands.commands}/>
      <button on.click={commands.show_help(false)}>"Close"</button>
    </div>
  </dialog.Dialog>
}
