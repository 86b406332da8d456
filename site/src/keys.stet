// The keyboard's shortcuts.
import widgets/shortcuts { Command }
import ./help
import ./show
import ./workshop

pub type Shortcut = roll | turn | skip | hurry | undo | redo | explain

pub const commands: List<Command<Shortcut>> = [
  Command { id: :roll, label: "Roll, or pause", keys: "r" },
  Command { id: :turn, label: "Take the other view", keys: "v" },
  Command { id: :skip, label: "Skip to the end", keys: "e" },
  Command { id: :hurry, label: "Fast forward", keys: "f" },
  Command { id: :undo, label: "Undo", keys: "mod+z" },
  Command { id: :redo, label: "Redo", keys: "mod+shift+z" },
  Command { id: :explain, label: "How it works", keys: "?" },
]

var listener = shortcuts.Listener()

pub fn press(event: KeyEvent) {
  shortcut = @listener.press(event, commands) else return
  match shortcut {
    :roll => show.roll_or_pause()
    :turn => show.look_from(if show.reel.viewpoint == :side { :farmer } else { :side })
    :skip => show.skip_to_end()
    :hurry => show.toggle_pace()
    :undo => workshop.undo_change()
    :redo => workshop.redo_change()
    :explain => help.open()
  }
}
