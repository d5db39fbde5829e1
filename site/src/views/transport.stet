// The buttons that step through the day, and the clock that says where they've got to.
import icons { Icon }
import ../player
import ../rules/clock { time_text }

pub view Transport() {
  live is_first = player.step == 0
  live is_last = player.step == player.last_step

  <div class="transport">
    <div class="buttons" role="group" aria-label="Step through the day">
      <button
        class="icon ghost"
        aria-label="Rewind to the start"
        disabled={@is_first}
        on.click={player.go_to(0)}
      >
        <Icon name={icons.skip_back}/>
      </button>
      <button
        aria-label="Previous wakeup"
        disabled={@is_first}
        on.click={player.go_to(player.step - 1)}
      >
        <Icon name={icons.chevron_left}/>"Back"
      </button>
      <button
        class="primary"
        aria-label="Next wakeup"
        disabled={@is_last}
        on.click={player.go_to(player.step + 1)}
      >
        "Next wakeup"<Icon name={icons.chevron_right}/>
      </button>
      <button
        class="icon ghost"
        aria-label={if player.is_playing { "Pause" } else { "Play" }}
        disabled={player.last_step == 0}
        on.click={player.toggle_playing()}
      >
        <Icon name={if player.is_playing { icons.pause } else { icons.play }}/>
      </button>
    </div>
    <p class="position" role="status" aria-live={if player.is_playing { "off" } else { "polite" }}>
      <strong>{time_text(player.now)}</strong>
      " "
      <span>
        if @is_first { "Start of the day" } else { "Wakeup {player.step} of {player.last_step}" }
      </span>
    </p>
  </div>
}
