// One of the numbered rides, as a player has arranged it, and whether they've had help.
import ./ride { Move, Ride, does_just, is_legal, is_rearrangement }
import ./tour { RideNumber }

// The page keeps the ride in one of these, and so does Undo. So no handler can leave it short of an
// animal, or save one ride's seats under another's number.
//
// `try_number` goes up when a helped try is reset. That tells an unhelped try that came after a
// clue from one that's in a tab which hasn't heard of it.
pub type Attempt {
  pub readonly number: RideNumber,
  pub readonly ride: Ride,
  pub readonly is_helped: Bool,
  pub readonly try_number: Int,
}
  claim is_rearrangement(tour.puzzle(@number).start, @ride)

pub fn Attempt.new(number: RideNumber) -> Attempt {
  claim result.number == number and result.ride == tour.puzzle(number).start
  claim not result.is_helped

  Attempt { number, ride: tour.puzzle(number).start, is_helped: false, try_number: 0 }
}

pub fn Attempt.after(self, move: Move) -> Attempt {
  claim succeeds == is_legal(@ride, move)
  claim if succeeds {
    result.number == @number and does_just(move, @ride, result.ride)
  }

  claim if succeeds {
    result.is_helped == @is_helped and result.try_number == @try_number
  }

  Attempt { ..self, ride: @ride.after(move) }
}

pub fn Attempt.helped(self) -> Attempt { Attempt { ..self, is_helped: true } }

// This arrangement as part of another try. It's helped if either of them is.
pub fn Attempt.in_try(self, try_number: Int, is_helped: Bool) -> Attempt {
  claim result.number == @number and result.ride == @ride and result.try_number == try_number
  claim result.is_helped == (@is_helped or is_helped)

  Attempt { ..self, is_helped: @is_helped or is_helped, try_number }
}

// This try, with an arrangement that Undo, Redo or the bookmark has kept.
pub fn Attempt.back_to(self, kept: Attempt) -> Attempt {
  require kept.number == @number
  claim result.number == @number and result.ride == kept.ride and result.try_number == @try_number

  // Help isn't shed by going to a time before the clue, or by carrying hinted moves past a Reset.
  // Nor is a player who has had none marked as helped.
  claim result.is_helped == (@is_helped or kept.is_helped)

  kept.in_try(@try_number, @is_helped)
}

// The sum wraps, so that a number that was edited by hand can't make Reset panic.
pub fn Attempt.reset(self) -> Attempt {
  claim result.number == @number and result.ride == tour.puzzle(@number).start
  claim not result.is_helped

  Attempt(@number).in_try(if @is_helped { @try_number +% 1 } else { @try_number }, is_helped: false)
}
