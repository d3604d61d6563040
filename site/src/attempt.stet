// One of the numbered rides, as a player has arranged it, and whether they've had help.
import ./ride { Move, Ride, does_just, is_legal, is_rearrangement }
import ./tour { RideNumber }

// The page keeps the ride in one of these, and so does Undo. So no handler can leave it short of an
// animal, or save one ride's seats under another's number.
pub type Attempt { pub readonly number: RideNumber, pub readonly ride: Ride, pub readonly is_helped: Bool }
  claim is_rearrangement(tour.puzzle(@number).start, @ride)

pub fn Attempt.new(number: RideNumber) -> Attempt {
  claim result.number == number and result.ride == tour.puzzle(number).start and not result.is_helped

  Attempt { number, ride: tour.puzzle(number).start, is_helped: false }
}

pub fn Attempt.after(self, move: Move) -> Attempt {
  claim succeeds == is_legal(@ride, move)
  claim if succeeds {
    result.number == @number and does_just(move, @ride, result.ride) and result.is_helped == @is_helped
  }

  Attempt { ..self, ride: @ride.after(move) }
}

pub fn Attempt.helped_if(self, is_helped: Bool) -> Attempt {
  claim result.number == @number and result.ride == @ride
  claim result.is_helped == (@is_helped or is_helped)

  Attempt { ..self, is_helped: @is_helped or is_helped }
}
