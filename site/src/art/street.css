.street { display: block; width: 100%; height: auto; min-height: 215px }
text { fill: #3a1020; font: 700 22px var(--font-heading) }

.you { --sweater: var(--you); --sleeve: var(--you-shade) }
.them { --sweater: var(--them); --sleeve: var(--them-shade); --blink-delay: -2s }
.sweater { fill: var(--sweater) }
.sleeve { stroke: var(--sleeve); stroke-width: 17; stroke-linecap: round }
.leg { stroke: #4a4a7d; stroke-width: 22; stroke-linecap: round }

.walking .leg { animation: step 0.6s ease-in-out infinite alternate }
.walking .leg.other { animation-direction: alternate-reverse }
.walking .upper { animation: bob 0.3s ease-in-out infinite alternate }

@keyframes step { to { translate: 0 -9px } }
@keyframes bob { to { translate: 0 -2px } }
