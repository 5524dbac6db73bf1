.line { fill: none; stroke: #2b1620; stroke-width: 3.2; stroke-linecap: round; stroke-linejoin: round }
.nose { fill: none; stroke-width: 3; stroke-linecap: round }
.glasses { fill: #ffffff1a; stroke: #2b1620; stroke-width: 2.4 }
.scared .mouth, .laughing .mouth, .flustered .mouth { fill: #5a1626 }

.eye { animation: blink 5.3s var(--blink-delay, 0s) infinite }
.pupil { fill: #2b1620; translate: 0 -2.5px; transition: translate 0.25s }
.scared .eye { scale: 1.2 }
.scared .pupil { scale: 0.65 }

.features { transition: translate 0.45s }
.looking .features { translate: 17px 2px }
.looking .pupil { translate: 4px 0 }
.uneasy .pupil { translate: -3px 3px }

.blush { fill: #ff4f6e; opacity: 0.1; transition: opacity 0.9s }
.flustered .blush, .glad .blush { opacity: 0.55 }

@keyframes blink { 0%, 96%, 100% { transform: none } 98% { transform: scaleY(0.1) } }
