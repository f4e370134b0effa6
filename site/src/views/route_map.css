path { fill: none; stroke-linejoin: round; stroke-linecap: round }
.road { stroke: light-dark(#3b424b, #6b7480); stroke-width: 5 }
.center-line { stroke: #ffcf70; stroke-width: 1; stroke-dasharray: 3 5 }
circle { fill: var(--tone); stroke: var(--land); stroke-width: 1.5 }
text { fill: light-dark(#fff, #111); font-size: 10px; font-weight: 700; text-anchor: middle }
