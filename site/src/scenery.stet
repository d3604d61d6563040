// The parts of the picture that are only for show.
import ./layout { hand }
import ./ride { Deck }

// The sky and the sea run past the picture's edges, to fill the window behind it.
pub view Seascape() {
  <defs>
    <linearGradient id="dusk" x2="0" y2="1">
      <stop offset="0.35" stop-color="#0c1533" stop-opacity="0"/>
      <stop offset="0.8" stop-color="#39296a"/>
      <stop offset="1" stop-color="#96507c"/>
    </linearGradient>
    <linearGradient id="sea" x2="0" y2="1">
      <stop stop-color="#1b3c69"/>
      <stop offset="0.4" stop-color="#0c1533"/>
    </linearGradient>
    <pattern id="stars" width="430" height="310" patternUnits="userSpaceOnUse">
      <path class="stars" d="M20 40 h0 M130 190 h0 M210 70 h0 M330 250 h0 M385 120 h0 M70 280 h0"/>
    </pattern>
    <pattern id="ripples" width="260" height="90" patternUnits="userSpaceOnUse">
      <path
        class="ripples"
        d="M10 20 q12 7 24 0 q12 7 24 0 M150 62 q12 7 24 0 q12 7 24 0 q12 7 24 0"
      />
    </pattern>
  </defs>
  <rect x="-2400" width="4800" height="610" fill="url(#dusk)"/>
  <rect x="-380" y="-300" width="760" height="780" fill="url(#stars)"/>
  <path class="moon" d="M-268 24 a30 30 0 1 0 24 46 a27 27 0 0 1 -24 -46 z"/>
  <rect x="-2400" y="610" width="4800" height="900" fill="url(#sea)"/>
  <rect x="-2400" y="630" width="4800" height="400" fill="url(#ripples)"/>
}

pub view Fireworks() {
  <Firework deck={:top} x={-250} y={70}/>
  <Firework deck={:middle} x={260} y={60}/>
  <Firework deck={:bottom} x={-130} y={20}/>
  <Firework deck={:top} x={130} y={10}/>
}

view Firework(deck: Deck, x: Int, y: Int) {
  <g class="firework {deck.name}" transform="translate({x} {y})">
    for spark in 0..16 {
      <path d="M0 0 V-80" transform="rotate({22.5 * F64(spark)})"/>
    }
  </g>
}

pub view Jetty() {
  <ellipse class="wash" cy="842" rx="215" ry="30"/>
  <path class="piles" d="M-150 815 v28 M-80 825 v32 M0 830 v32 M80 825 v32 M150 815 v28"/>
  <path class="jetty-edge" d="M-180 800 v14 a180 32 0 0 0 360 0 v-14 z"/>
  <ellipse class="jetty" cy="800" rx="180" ry="32"/>
  <path class="brass" d="M-14 765 q-2 26 -30 35 a44 10 0 0 0 88 0 q-28 -9 -30 -35 z"/>
}

pub view Pole() {
  <rect class="brass" x="-7" y="130" width="14" height="650"/>
  <path class="shine" d="M-2 150 V770"/>
}

// The canopy has a panel for each hour, and is turned by `hour`.
pub view Canopy(hour: F64) {
  <g class="roof">
    <path class="pennant" d="M0 8 q18 -3 44 9 q-24 3 -44 11 z"/>
    <path class="mast" d="M0 6 v40"/>
    for panel in 0..24 {
      <Panel from={(hour + F64(panel) / 2.0).floor_mod(12.0)} is_striped={panel % 2 == 0}/>
    }
    <circle class="brass" cy="42" r="8"/>
  </g>
}

// Only the part of a panel that's between 3 and 9 o'clock faces the viewer.
view Panel(from: F64, is_striped: Bool) {
  (start, end) = (max(from, 3.0), min(from + 0.5, 9.0))

  if start >= end { return }

  (a, b) = (eave(start), eave(end))

  <g class="panel" class.striped={is_striped}>
    <path d="M0 42 Q{a.0 * 0.35} {a.1 - 32.0} {a.0} {a.1} L{b.0} {b.1} Q{b.0 * 0.35} {b.1 - 32.0} 0 42"/>
    <path class="valance" d="M{a.0} {a.1} C{a.0} {a.1 + 28.0} {b.0} {b.1 + 28.0} {b.0} {b.1} z"/>
    <circle class="bulb" cx={(a.0 + b.0) / 2.0} cy={(a.1 + b.1) / 2.0 + 23.0} r="3.5"/>
  </g>
}

fn eave(hour: F64) -> (F64, F64) { (hand(hour).x * 300.0, 132.0 + hand(hour).y * 22.0) }
