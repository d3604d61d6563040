// Steers a ride toward whichever form of a known answer takes the fewest moves to reach.
import ./balance { Load }
import ./exact { hour_after }
import ./ride { Animal, Deck, Move, Ride, Seat, Weight }

// The ride mustn't be balanced yet.
pub fn next_move(ride: Ride, answer: [Load]) -> Move {
  goals = variations(answer).filter_map(form => goal_for(ride, form))
  step_toward(ride, goals.min_by(goal => goal.cost()) else panic("the answer fits its own puzzle"))
}

// An answer stays balanced if it's turned, mirrored or put upside down.
fn variations(answer: [Load]) -> List<List<Load>> {
  var found = List<List<Load>>()
  for decks in [[Deck.top, :middle, :bottom], [Deck.bottom, :middle, :top]] {
    for way in [1, -1] {
      for steps in 0..12 {
        found.push(answer.map(load => Load {
          weight: load.weight,
          deck: decks[Int(load.deck)],
          hour: hour_after(way * load.hour, steps),
        }))
      }
    }
  }

  found
}

// How to get a deck to its share of an answer: the steps to turn it, and then the weight that each
// of these mounts needs. `unmet` has those that don't hold that weight yet.
data DeckGoal { deck: Deck, steps: Int, needs: List<Need>, unmet: List<Need> }
data Need { seat: Seat, weight: Weight }
data Goal { decks: List<DeckGoal> }

fn DeckGoal.cost(self) -> Int {
  @unmet.size + (if @steps == 0 { 0 } else { 1 })
}

fn Goal.cost(self) -> Int { @decks.sum(deck => deck.cost()) }

// Returns none if broken mounts or bolted animals are in the answer's way, however a deck is
// turned.
fn goal_for(ride: Ride, answer: [Load]) -> Goal? {
  var decks = List<DeckGoal>()
  for deck in Deck.all {
    loads = answer.filter(load => load.deck == deck)
    options =
      List.filled_by(12, i => i - 5).filter_map(steps => deck_goal(ride, deck, steps, loads))
    decks.push(try options.min_by(option => option.cost()))
  }

  Goal { decks }
}

fn deck_goal(ride: Ride, deck: Deck, steps: Int, loads: [Load]) -> DeckGoal? {
  needs = loads.map(load => Need {
    seat: ride.seat_facing(deck, hour_after(load.hour, -steps)),
    weight: load.weight,
  })

  if needs.any(need => ride.broken.has(need.seat)) { return none }
  for animal in ride.animals {
    if animal.is_bolted and animal.seat?.deck == deck and not is_needed(animal, needs) {
      return none
    }
  }

  unmet = needs.filter(need => not ride.animals.any(animal => is_needed(animal, [need])))
  DeckGoal { deck, steps, needs, unmet }
}

fn is_needed(animal: Animal, needs: [Need]) -> Bool {
  needs.any(need => animal.seat == need.seat and animal.weight == need.weight)
}

// Each step lowers the goal's cost, so hints can't go round in circles.
fn step_toward(ride: Ride, goal: Goal) -> Move {
  if goal.decks.first_where(deck => deck.steps != 0) is some(crooked) {
    return :turn(crooked.deck, crooked.steps)
  }

  needs = goal.decks.flat_map(deck => deck.needs)
  need = goal.decks.flat_map(deck => deck.unmet).first() else panic("the answer is balanced")
  spare =
    ride.animals.find_where(animal => animal.weight == need.weight and not is_needed(animal, needs))
  :seat(spare else panic("the answer has this ride's animals"), need.seat)
}
