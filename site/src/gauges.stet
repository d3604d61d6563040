// The panels that show the two chains, and the place that they share with the decks' pulls.
import icons { Icon }
import vectors { vec2 }
import ./arrow { Arrow }
import ./chain { Force, Frame, Link, gap, links }
import ./dial { Dial }
import ./game
import ./hand
import ./labels
import ./layout { Point, translation }
import ./motion
import ./pulls { Pulls }
import ./words

const room = vec2(206.0, 166.0)

// A small window has room for either the chains or the pulls. A large one ignores this.
var shows_pulls = false

pub view Gauges() {
  <div class="gauges" class.shows-pulls={@shows_pulls}>
    for force in Force.all { <Gauge force={force}/> }
    <Pulls/>
  </div>
}

pub view PullsSwitch() {
  <button
    class="pulls-switch"
    aria-pressed={@shows_pulls}
    on.click={@shows_pulls = not @shows_pulls}
  >
    "Deck pulls"
  </button>
}

view Gauge(force: Force) {
  live left_over = gap(hand.preview, force)
  live is_closed = @left_over.is_zero()
  live reading = match (hand.is_previewing, @is_closed) {
    (false, true) => "Closed"
    (false, false) => "Off by {words.strength(@left_over)}"
    (true, true) => "Would close"
    (true, false) => "Would be {words.strength(@left_over)}"
  }

  <section
    class="gauge plate force-{force.name}"
    class.closed={@is_closed}
    aria-label={force.title}
  >
    <h3>{force.title}</h3>
    <p class="reading">
      if @is_closed { <Icon name={icons.check}/> }
      {@reading}
    </p>
    <Chain force={force} is_closed={@is_closed}/>
    <p class="detail">{force.detail}</p>
  </section>
}

view Chain(force: Force, is_closed: Bool) {
  live arrows = links(hand.preview, motion.turns, force)
  live frame = Frame.around(@arrows, room)
  live label_places = labels.places(@arrows, @frame)
  live start = @frame.place(vec2(0.0, 0.0))
  live end = @frame.place(@arrows.last()?.to else vec2(0.0, 0.0))

  <svg
    class="chain"
    viewBox="-135 -115 270 230"
    role="img"
    aria-label="{force.title}, drawn as a chain of {@arrows.size.with_noun("arrow", "arrows")}"
  >
    <Dial top={-104} middle={4} bottom={111} side={126}/>
    <g transform={translation(@start)}><circle class="home" r="7"/></g>
    if not is_closed {
      <line class="gap" x1={@end.x} y1={@end.y} x2={@start.x} y2={@start.y}/>
    }
    for at, link in @arrows {
      <LinkArrow link={link} frame={@frame} label_place={@label_places[at]}/>
    }
  </svg>
}

// The arrows are bowed, or one that doubled back would hide the one before it.
view LinkArrow(link: Link, frame: Frame, label_place: Point) {
  (from, to) = (frame.place(link.from), frame.place(link.to))
  middle = from.mix(to, 0.5)

  <g
    class="arrow-of {link.deck.name}"
    class.short={(to - from).length() < 24.0}
    class.held={game.held == link.animal}
  >
    <Arrow from={from} to={to} bow={0.09}/>
    // A line ties a label to its arrow, if the others have crowded it out.
    if (label_place - middle).length() > 28.0 {
      <line class="leader" x1={middle.x} y1={middle.y} x2={label_place.x} y2={label_place.y}/>
    }
    <text class="weight" transform={translation(label_place)}>{link.label}</text>
  </g>
}
