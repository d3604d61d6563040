.rim { fill: none; stroke: transparent; stroke-width: 56; cursor: ew-resize }
.mount { fill: transparent; stroke-width: 3; outline: none }
.loose { cursor: grab }
.open { cursor: pointer }
.mount:focus-visible { stroke: white }
.mount[aria-pressed="true"] { stroke: white; stroke-dasharray: 7 6 }
.open.aimed { fill: #ffffff26; stroke: white }
