// The keyboard's shortcuts. One list feeds both the keys and the help.
import widgets/shortcuts { Command }
import ./commands { Action }

pub const all: List<Command<Action>> = [
  Command { id: :turn(:top, 1), label: "Top deck clockwise", keys: "q" },
  Command { id: :turn(:top, -1), label: "Top deck back", keys: "w" },
  Command { id: :turn(:middle, 1), label: "Middle deck clockwise", keys: "a" },
  Command { id: :turn(:middle, -1), label: "Middle deck back", keys: "s" },
  Command { id: :turn(:bottom, 1), label: "Bottom deck clockwise", keys: "z" },
  Command { id: :turn(:bottom, -1), label: "Bottom deck back", keys: "x" },
  Command { id: :undo, label: "Undo", keys: "mod+z" },
  Command { id: :redo, label: "Redo", keys: "mod+shift+z" },
  Command { id: :bookmark, label: "Bookmark", keys: "b" },
  Command { id: :go_back, label: "Go back", keys: "r" },
  Command { id: :hint, label: "Hint, then Show me", keys: "h" },
  Command { id: :start, label: "Start the ride", keys: "g" },
  Command { id: :let_go, label: "Let go", keys: "escape" },
  Command { id: :help, label: "How to play", keys: "?" },
]

var listener = shortcuts.Listener()

pub fn press(key: KeyEvent) {
  if action_for(key) is some(action) { commands.run(action) }
}

// This is apart from `press` so that the claims on saving needn't prove each shortcut well formed.
fn action_for(key: KeyEvent) -> Action? { @listener.press(key, all) }
