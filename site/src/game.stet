// The ride that's being played.
import ./ride { Move }
import ./tour
import ./words

pub data Notice { text: Text, is_refusal: Bool = false }

pub var number = 1
pub live puzzle = tour.rides[@number - 1]
pub var ride = @puzzle.start

// What the last step did, or why it couldn't be taken.
pub var notice: Notice? = none

// Returns false, and says why, if the move is against the rules.
pub fn play(move: Move) -> ignorable Bool {
  var next = @ride
  next.play(move) catch refusal {
    refuse(words.reason(refusal))
    return false
  }

  @notice = Notice { text: words.report(@ride, move) }
  @ride = next
  true
}

pub fn say(text: Str) { @notice = Notice { text } }
pub fn refuse(text: Str) { @notice = Notice { text, is_refusal: true } }
