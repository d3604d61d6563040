import ./balance { inspect }
import ./puzzle { solved }
import ./tour { last_ride }

test "every mystery ride has animals to seat and broken mounts, and can be solved" {
  set_time_limit(120s)
  for number in 13..=last_ride {
    puzzle = make(number)
    expect 3 <= puzzle.start.waiting_count() <= 7 and puzzle.start.broken.size == 12
    expect inspect(solved(puzzle)) == :passes
  }
}
