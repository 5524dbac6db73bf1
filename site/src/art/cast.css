.actor { fill: var(--film-ink) }
.limb { fill: none; stroke: var(--film-ink); stroke-width: 9; stroke-linecap: round; stroke-linejoin: round }
.leg { transform-origin: 0 -46px }
.walking .leg { animation: stride 0.8s ease-in-out infinite alternate }
.running { rotate: 14deg }
.running .leg { --stride: 48deg; animation: stride 0.2s ease-in-out infinite alternate }
.actor .leg.other { animation-direction: alternate-reverse }

.hide { fill: var(--film-monster); stroke: var(--film-ink); stroke-width: 3; stroke-linejoin: round }
.eye { fill: #ffe23d; stroke: var(--film-ink); stroke-width: 4; stroke-linejoin: round }
.mouth { fill: #2a0612 }
.grin { fill: none; stroke: #2a0612; stroke-width: 5; stroke-linecap: round }

@keyframes stride {
  from { rotate: calc(-1 * var(--stride, 18deg)) }
  to { rotate: var(--stride, 18deg) }
}
