// The four numerals round a drawing that's seen from above.

// `top`, `middle` and `bottom` are their baselines, and `side` is how far out III and IX are.
pub view Dial(top: Int, middle: Int, bottom: Int, side: Int) {
  <g class="dial">
    <text y={top}>"XII"</text>
    <text x={side} y={middle}>"III"</text>
    <text y={bottom}>"VI"</text>
    <text x={-side} y={middle}>"IX"</text>
  </g>
}
