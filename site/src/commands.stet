// The actions that may come in the middle of a drag, and what each does to it.
//
// Every shortcut comes here, since a key is easily pressed while the other hand drags. A button is
// usually pressed by the pointer itself, so most call `game` directly, and leave any drag alone.
// Only those that must end one come here: Go back, the help, and those that open a ride.
import ./drags
import ./game
import ./ride { Deck }
import ./tour { RideNumber }

pub type Action =
  | turn(Deck, Int)
  | start
  | hint
  | undo
  | redo
  | bookmark
  | go_back
  | let_go
  | help
  | open(RideNumber)

pub var shows_help = false

pub fn close_help() { @shows_help = false }

pub fn run(action: Action) {
  match action {
    // A deck can be turned, or the ride bookmarked, under an animal that's being carried.
    :turn(deck, steps) => game.play(:turn(deck, steps))
    :bookmark => game.set_bookmark()
    // With nowhere to go back to, the drag goes on.
    :go_back => if game.go_back() { drags.cancel() }
    :let_go => let_go_and(() => game.stop_spinning())
    :start => let_go_and(() => game.start())
    :hint => let_go_and(() => game.take_hint())
    :undo => let_go_and(() => game.undo())
    :redo => let_go_and(() => game.redo())
    :help => let_go_and(() => { @shows_help = true })
    :open(number) => let_go_and(() => game.open(number))
  }
}

// Calls off any drag and lets go of any animal, before it takes the step.
fn let_go_and(step: fn()) {
  drags.cancel()
  step()
}
