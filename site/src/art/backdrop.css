.star { fill: #fff; opacity: 0.55 }
.moon { fill: var(--film-moon); opacity: 0.9 }
.ring { fill: none; stroke: var(--film-moon); stroke-width: 4; stroke-linecap: round; opacity: 0.5 }
.beam { fill: #ffe9a8; opacity: 0.2 }
.far { fill: var(--film-far) }
.near, .ground { fill: var(--film-ink) }
.lit { fill: #ffd76e }
.branches { fill: none; stroke: var(--film-ink); stroke-width: 9; stroke-linecap: round; stroke-linejoin: round }
