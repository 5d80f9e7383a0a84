// Keyboard shortcuts.
import widgets/shortcuts { Command }
import ./sketch { Tool }
import ./hand
import ./studio
import ./timekeeping
import ./undoing

pub type Shortcut = pick_up(Tool) | run_or_pause | lamp | portrait | undo | redo

pub const commands: List<Command<Shortcut>> = [
  Command { id: :pick_up(:scent), label: "Scent", keys: "s" },
  Command { id: :pick_up(:crumbs), label: "Crumbs", keys: "c" },
  Command { id: :pick_up(:cracker), label: "Cracker", keys: "k" },
  Command { id: :pick_up(:fence), label: "Fence", keys: "f" },
  Command { id: :pick_up(:eraser), label: "Eraser", keys: "e" },
  Command { id: :pick_up(:nest), label: "Nest", keys: "n" },
  Command { id: :run_or_pause, label: "Release or pause the ants", keys: "p" },
  Command { id: :lamp, label: "Show scent", keys: "l" },
  Command { id: :portrait, label: "Take portrait", keys: "t" },
  Command { id: :undo, label: "Undo", keys: "mod+z" },
  Command { id: :redo, label: "Redo", keys: "mod+shift+z" },
]

pub fn run(shortcut: Shortcut, event: KeyEvent) {
  if event.repeat and shortcut is not :undo | :redo { return }

  match shortcut {
    :pick_up(tool) => hand.pick_up(tool)
    :run_or_pause => timekeeping.toggle_running()
    :lamp => studio.toggle_lamp()
    :portrait => studio.take_portrait()
    :undo => undoing.undo(is_repeat: event.repeat)
    :redo => undoing.redo()
  }
}
