import ./exact { Hour }
import ./puzzle { solved }
import ./tour

test "a chain runs head to tail, ends at the exact sum, and fits its frame" (
  deck: Deck,
  steps: Hour,
  force: Force,
) {
  for puzzle in tour.rides {
    var ride = solved(puzzle)
    ride.play(:turn(deck, steps))
    chain = links(ride, Deck.all.map(each => F64(ride.turn_of(each))), force)
    frame = Frame.around(chain, vec2(200.0, 100.0))
    expect chain.size == ride.animals.size

    var end = vec2(0.0, 0.0)
    for link in chain {
      expect link.from == end
      end = link.to
      expect frame.place(end).x.abs() < 100.001 and frame.place(end).y.abs() < 50.001
    }

    sum = gap(ride, force)
    expect (end - vec2(sum.east.approximate(), -sum.north.approximate())).length() < 1e-9
  }
}
