// One deck of the carousel, with its mounts and its riders.
import ./arrow { Arrow }
import ./creatures { Creature }
import ./layout { hand, hub, mount_point, nearest_hour, radius, squash, translation }
import ./ride { Animal, Deck, Ride, Seat }

const outer = radius + 36.0
const inner = radius - 40.0
const outer_depth = radius * squash + 16.0
const inner_depth = radius * squash - 15.0

const numerals = ["XII", "I", "II", "III", "IV", "V", "VI", "VII", "VIII", "IX", "X", "XI"]

data Rider { key id: Int, animal: Animal, hour: F64 }

// `turn` is in hours, and has a fraction while the deck is moving.
pub view Ring(ride: Ride, deck: Deck, turn: F64) {
  <g class="ring {deck.name}" transform={translation(hub(deck))}>
    <g transform="scale(1 {squash}) rotate({turn * 30.0})">
      for mount in 0..12 {
        <path class="spoke" d="M0 0 V{-inner}" transform="rotate({mount * 30})"/>
      }
      <circle class="collar" r="20"/>
    </g>
    <path
      class="skirt"
      d="M{-outer} 0 v13 a{outer} {outer_depth} 0 0 0 {2.0 * outer} 0 v-13 a{outer} {outer_depth} 0 0 1 {-2.0 * outer} 0"
    />
    <path class="floor" d="{oval(outer, outer_depth)} {oval(inner, inner_depth)}"/>
    for bulb in 0..24 {
      way = hand(turn + F64(bulb) / 2.0)
      if way.y > 0.05 {
        <circle class="bulb" cx={way.x * outer} cy={way.y * outer_depth + 6.5} r="3"/>
      }
    }
  </g>
  for mount in 0..12 {
    <g class={deck.name} transform={translation(mount_point(deck, turn + F64(mount)))}>
      if ride.broken.has(Seat { deck, mount }) {
        <BrokenMount/>
      } else {
        <ellipse class="pad" rx="21" ry="10"/>
        if ride.rider(Seat { deck, mount }) is none {
          <text class="numeral" y="4">{numerals[nearest_hour(turn + F64(mount))]}</text>
        }
      }
    </g>
  }
  <g class={deck.name}>
    for rider in back_to_front(ride, deck, turn) {
      reach = 0.2 + 0.058 * F64(rider.animal.weight)
      <Arrow from={hub(deck)} to={hub(deck).mix(mount_point(deck, rider.hour), reach)}/>
    }
  </g>
}

fn oval(across: F64, down: F64) -> Text {
  "M{-across} 0 a{across} {down} 0 1 0 {2.0 * across} 0 a{across} {down} 0 1 0 {-2.0 * across} 0 z"
}

view BrokenMount() {
  <g class="broken">
    <path class="hole" d="M-21 0 l8 -4 1 -5 10 2 8 -3 4 5 11 3 -6 5 1 5 -11 -1 -8 3 -5 -4 -10 0 z"/>
    <path class="planks" d="M-13 -13 L13 4 M13 -13 L-13 4"/>
    <path class="tape" d="M-13 -13 L13 4 M13 -13 L-13 4"/>
  </g>
}

pub view Riders(ride: Ride, deck: Deck, turn: F64, held: Size?) {
  for rider in back_to_front(ride, deck, turn) {
    <g
      class="rider {deck.name}"
      class.held={held == rider.id}
      transform={translation(mount_point(deck, rider.hour))}
    >
      <g class="landing" key={rider.animal.seat?.mount else 0}>
        <g transform="translate(0 -19) scale(1.14)"><Creature weight={rider.animal.weight}/></g>
      </g>
      if rider.animal.is_bolted { <Padlock/> }
    </g>
  }
}

fn back_to_front(ride: Ride, deck: Deck, turn: F64) -> List<Rider> {
  var riders = List<Rider>()
  for id, animal in ride.animals {
    if animal.seat is some(seat) and seat.deck == deck {
      riders.push(Rider { id, animal, hour: turn + F64(seat.mount) })
    }
  }

  riders.sorted_by(rider => (hand(rider.hour).y * 1000.0).to_int_clamped(-1000, 1000))
}

view Padlock() {
  <g class="padlock" transform="translate(24 3)">
    <path d="M-4 -3 v-4 a4 4 0 0 1 8 0 v4"/>
    <rect x="-7.5" y="-4" width="15" height="12" rx="2.5"/>
    <circle cy="2" r="1.8"/>
  </g>
}
