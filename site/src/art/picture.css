.picture { display: block; width: 100%; height: 100% }

.genre-manor { --zenith: #2b2160; --horizon: #b58ad6; --film-far: #5a4391; --film-ink: #140d26; --film-moon: #fff3cf; --film-monster: #eef0ff }
.genre-space { --zenith: #101a4a; --horizon: #f08a5d; --film-far: #8f4458; --film-ink: #170c20; --film-moon: #ffd9a8; --film-monster: #8fe06a }
.genre-sea { --zenith: #0c2f4f; --horizon: #7fd6c8; --film-far: #2a7a8a; --film-ink: #06161f; --film-moon: #f4ffe6; --film-monster: #e8698f }
.genre-mountain { --zenith: #1b3470; --horizon: #b9dcf5; --film-far: #5578b0; --film-ink: #0d1530; --film-moon: #fff; --film-monster: #dff1ff }
.zenith { stop-color: var(--zenith) }
.horizon { stop-color: var(--horizon) }

.frame { transform-origin: 480px 200px; animation: push-in 8s ease-out both }
.mirrored { transform: scaleX(-1) }

/* A wash of color between the landscape and the actors sets each shot's mood. */
.wash { fill: transparent }
.staging-pounce .wash { fill: #b3102bd9 }
.staging-loom .wash { fill: #e0203866 }
.staging-creep .wash { fill: #03060fb3 }
.staging-run .wash { fill: #ff7a1a40 }
.staging-pratfall .wash, .staging-party .wash { fill: #ffd45e38 }
.staging-moonlight .wash { fill: #ff5d8f4d }
.staging-moonlight { --film-moon: transparent }
.staging-stillness .wash { fill: #050a2459 }
.staging-lecture, .staging-trek { filter: saturate(0.2) }

.ray { fill: #ffb03b; opacity: 0.35 }
.bolt, .dazed, .watcher { fill: #fff2a0 }
.torch { fill: #fff2b8; opacity: 0.25 }
.speed { stroke: #fff; stroke-width: 3; stroke-linecap: round; opacity: 0.4; animation: whoosh 0.5s linear infinite }
.easel { stroke: var(--film-ink); stroke-width: 7 }
.chart { fill: none; stroke: #555; stroke-width: 3 }

.lunge { transform-origin: 480px 220px; animation: lunge 0.35s cubic-bezier(0.2, 1.5, 0.5, 1) }
.rise { transform-origin: 590px 335px; animation: lunge 0.5s cubic-bezier(0.2, 1.3, 0.5, 1) }
.tremble { animation: tremble 0.09s infinite alternate }
.tiptoe, .plod { animation: cross 9s linear both }
.watcher { animation: appear 1s 2s both }
.gallop { animation: gallop 0.28s ease-out infinite alternate }
.tumble { transform-origin: 0 -60px; transform: translate(0, -14px) rotate(-105deg); animation: tumble 0.9s ease-out }
.dazed { animation: appear 0.3s 0.7s both }
.dance { animation: sway 0.45s ease-in-out infinite alternate }
.confetti { animation: flutter 3s ease-out both }
.nod { rotate: 9deg; animation: sway 3s ease-in-out infinite alternate }
.swoon { rotate: 9deg; animation: swoon 5s ease-in-out }

@keyframes push-in { to { scale: 1.05 } }
@keyframes lunge { from { scale: 0.1 } }
@keyframes tremble { to { translate: 3px 0 } }
@keyframes cross { from { translate: -50px 0 } to { translate: 50px 0 } }
@keyframes appear { from { opacity: 0 } }
@keyframes gallop { to { translate: 10px -18px } }
@keyframes whoosh { from { translate: 200px 0 } to { translate: -200px 0 } }
@keyframes tumble { from { transform: translate(-110px, 0) rotate(0deg) } 40% { transform: translate(-20px, 0) rotate(0deg) } }
@keyframes sway { from { rotate: -6deg } to { rotate: 8deg } }
@keyframes flutter { from { translate: 0 -160px } }
@keyframes swoon { from { rotate: 0deg } }
