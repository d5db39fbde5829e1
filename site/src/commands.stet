// What the keyboard can do.
import widgets/shortcuts { Command }
import ./bench
import ./player

pub type Action = next | previous | play | rewind | undo | redo | help

pub live commands: List<Command<Action>> = [
  Command { id: :next, label: "Next wakeup", keys: "right" },
  Command { id: :previous, label: "Previous wakeup", keys: "left" },
  Command { id: :play, label: "Play or pause", keys: "p" },
  Command { id: :rewind, label: "Rewind to the start", keys: "r" },
  Command { id: :undo, label: "Undo", keys: "mod+z" },
  Command { id: :redo, label: "Redo", keys: "mod+shift+z" },
  Command { id: :help, label: "How it works", keys: "?" },
]

pub var shows_help = false
var listener = shortcuts.Listener()

pub fn show_help(is_shown: Bool) { @shows_help = is_shown }

pub fn press(key: KeyEvent) {
  wanted = @listener.press(key, @commands) else return
  match wanted {
    :next => player.go_to(player.step + 1)
    :previous => player.go_to(player.step - 1)
    :play => player.toggle_playing()
    :rewind => player.go_to(0)
    :undo => bench.undo()
    :redo => bench.redo()
    :help => show_help(true)
  }
}
