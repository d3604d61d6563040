// The keyboard's shortcuts. One list feeds both the keys and the help.
import widgets/shortcuts { Command }
import ./drags
import ./game
import ./ride { Deck }
import ./saves
import ./tour { RideNumber }

pub type Action =
  | turn(Deck, Int)
  | start
  | hint
  | undo
  | redo
  | bookmark
  | go_back
  | let_go
  | help
  | open(RideNumber)

pub const commands: List<Command<Action>> = [
  Command { id: :turn(:top, 1), label: "Top deck clockwise", keys: "q" },
  Command { id: :turn(:top, -1), label: "Top deck back", keys: "w" },
  Command { id: :turn(:middle, 1), label: "Middle deck clockwise", keys: "a" },
  Command { id: :turn(:middle, -1), label: "Middle deck back", keys: "s" },
  Command { id: :turn(:bottom, 1), label: "Bottom deck clockwise", keys: "z" },
  Command { id: :turn(:bottom, -1), label: "Bottom deck back", keys: "x" },
  Command { id: :undo, label: "Undo", keys: "mod+z" },
  Command { id: :redo, label: "Redo", keys: "mod+shift+z" },
  Command { id: :bookmark, label: "Bookmark", keys: "b" },
  Command { id: :go_back, label: "Go back", keys: "r" },
  Command { id: :hint, label: "Hint, then Show me", keys: "h" },
  Command { id: :start, label: "Start the ride", keys: "g" },
  Command { id: :let_go, label: "Let go", keys: "escape" },
  Command { id: :help, label: "How to play", keys: "?" },
]

pub var shows_help = false
var listener = shortcuts.Listener()

pub fn press(key: KeyEvent) {
  if action_for(key) is some(action) { run(action) }
}

// This is apart from `press` so that the claims on saving needn't prove each shortcut well formed.
fn action_for(key: KeyEvent) -> Action? { @listener.press(key, commands) }

pub fn close_help() { @shows_help = false }

pub fn run(action: Action) {
  // A deck can be turned, or the ride bookmarked, under an animal that's being carried. Go back
  // ends the drag only if it goes anywhere, and anything else always does.
  if not (action is :turn(_, _) | :bookmark | :go_back) { drags.cancel() }

  match action {
    :turn(deck, steps) => game.play(:turn(deck, steps))
    :start => game.start()
    :hint => game.take_hint()
    :undo => game.undo()
    :redo => game.redo()
    :bookmark => game.set_bookmark()
    :go_back => if game.go_back() { drags.cancel() }
    :let_go => game.stop_spinning()
    :help => @shows_help = true
    :open(number) => game.open(number)
  }
}

// What a crash took comes back a moment after the page opens, and it may end on another ride.
task return_to_last_ride {
  run while saves.is_recovering

  run(:open(game.progress.last_ride))
}
