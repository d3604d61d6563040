<svg xmlns="http://www.w3.org/2000/svg" viewBox="0 0 32 32">
  <rect width="32" height="32" rx="7" fill="#0c1533"/>
  <path d="M16 3 L28 11 H4 z" fill="#fbeed3"/>
  <g stroke-width="3" stroke-linecap="round">
    <path d="M16 11 V28" stroke="#d9a441" stroke-width="2"/>
    <path d="M7 15.5 H25" stroke="#ff8fae"/>
    <path d="M7 21 H25" stroke="#ffd166"/>
    <path d="M7 26.5 H25" stroke="#6fe3c4"/>
  </g>
</svg>
