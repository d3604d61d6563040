import ./balance { inspect }
import ./puzzle { solved }

test "every ride of the tour starts unsolved, and can be solved by legal moves" {
  for puzzle in rides {
    expect inspect(puzzle.start) != :passes
    expect inspect(solved(puzzle)) == :passes
  }
}
