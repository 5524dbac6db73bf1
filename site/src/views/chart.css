svg { display: block; width: 100% }
text { fill: var(--faint); font-size: 13px; text-anchor: end }
.band { fill: var(--them) }
.shot { fill: var(--tone) }
.line { fill: none; stroke: var(--them); stroke-width: 3; stroke-linejoin: round }
