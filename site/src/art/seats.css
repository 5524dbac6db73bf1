.seats { display: block; width: 100%; height: 100% }

.you { --sweater: var(--you); --sleeve: var(--you-shade) }
.them { --sweater: var(--them); --sleeve: var(--them-shade); --blink-delay: -2s }
.sweater { fill: var(--sweater) }
.sleeve { stroke: var(--sleeve); stroke-width: 32; stroke-linecap: round }
.hand { stroke-width: 1.5 }

.body, .joint, .neck { transition: transform 0.8s cubic-bezier(0.4, 0, 0.2, 1) }
/* They move a moment after you do, so that it reads as an answer. */
.them :is(.body, .joint, .neck) { transition-delay: 0.3s }
.neck { transform-origin: 0 70px }
.posture-leaning .neck { transform: rotate(5deg) }
.holding .posture-leaning .neck { transform: rotate(15deg) }
.mood.scared { animation: jump 0.5s ease-out }
.mood.laughing { animation: chuckle 0.2s 12 alternate }

.glow { opacity: 0; transition: opacity 1.5s }
.holding .glow { opacity: 1 }

.light { fill: var(--light); mix-blend-mode: multiply; transition: fill 0.5s }
.beam { fill: var(--light); opacity: 0.22; transition: fill 0.5s }
.lens { fill: #fff6dc }
.lit-by-house { --light: #fff0dc }
.lit-by-fright { --light: #ffc0b8 }
.lit-by-suspense { --light: #b9d0dc }
.lit-by-chase { --light: #ffdfbd }
.lit-by-joke { --light: #fffbe8 }
.lit-by-dull { --light: #d8d8e0 }
.lit-by-romance { --light: #ffd9e8 }
.lit-by-silence { --light: #c6ccf7 }

@keyframes jump { 25% { translate: 0 -16px } }
@keyframes chuckle { to { translate: 0 -3px } }
