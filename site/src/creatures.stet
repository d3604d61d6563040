// The animals' drawings. Each is centered on the origin, and wears its weight.
import ./ride { Weight }
import ./words { species }

pub view Creature(weight: Weight) {
  <g class="creature {species(weight).name}" transform="scale({0.86 + 0.04 * F64(weight)})">
    match species(weight) {
      :crab => <Crab/>
      :squid => <Squid/>
      :whale => <Whale/>
    }
    <text y={if species(weight) == :squid { -2 } else { 11 }}>
      "{weight}"
    </text>
  </g>
}

// A creature on its own, outside the carousel's picture.
pub view Portrait(weight: Weight) {
  <svg class="portrait" viewBox="-42 -42 84 76" aria-hidden="true"><Creature weight={weight}/></svg>
}

view Crab() {
  <path class="limb" d="M-15 9 l-10 3 -3 7 M-11 14 l-7 4 -1 5 M15 9 l10 3 3 7 M11 14 l7 4 1 5"/>
  <path class="limb" d="M-17 0 q-9 -2 -9 -10 M17 0 q9 -2 9 -10 M-7 -7 v-8 M7 -7 v-8"/>
  <path class="body" d="M-25 -8 c-11 -2 -11 -16 -3 -19 l2 9 5 -8 c6 5 5 16 -4 18 z"/>
  <path class="body" d="M25 -8 c11 -2 11 -16 3 -19 l-2 9 -5 -8 c-6 5 -5 16 4 18 z"/>
  <ellipse class="body" cy="4" rx="21" ry="15"/>
  <Eye x={-7} y={-17}/>
  <Eye x={7} y={-17}/>
}

view Squid() {
  <path class="limb" d="M-10 10 q-3 11 -13 8 M-4 12 q1 9 -6 12 M4 12 q-1 9 6 12 M10 10 q3 11 13 8"/>
  <path class="shade" d="M0 -37 l21 17 q-8 6 -21 4 q-13 2 -21 -4 z"/>
  <path
    class="body"
    d="M0 -35 c11 9 16 24 15 40 q0 10 -15 10 q-15 0 -15 -10 c-1 -16 4 -31 15 -40 z"
  />
  <Eye x={-7} y={6}/>
  <Eye x={7} y={6}/>
}

view Whale() {
  <path class="spout" d="M-9 -19 q0 -9 -7 -9 M-9 -19 q0 -11 7 -10"/>
  <path class="shade" d="M26 -7 q-9 -3 -9 -12 q7 0 10 5 q2 -6 8 -6 q1 10 -5 14 z"/>
  <path
    class="body"
    d="M-31 3 c0 -15 11 -20 23 -20 c15 0 19 15 28 15 q5 0 6 -7 l5 1 c1 17 -12 29 -35 29 c-17 0 -27 -5 -27 -18 z"
  />
  <path class="belly" d="M-29.5 9 q10 4 18 1 q1 7 8 10 c-14 0 -23 -2 -26 -11 z"/>
  <Eye x={-19} y={0}/>
}

view Eye(x: Int, y: Int) {
  <circle class="eye" cx={x} cy={y} r="4.6"/>
  <circle class="pupil" cx={x} cy={y} r="2.3"/>
}
