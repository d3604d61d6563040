// The ride that's being played.
import ./tour

pub var number = 1
pub live puzzle = tour.rides[@number - 1]
pub var ride = @puzzle.start
