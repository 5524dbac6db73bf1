.stage { display: grid; grid-template-rows: minmax(0, 9fr) minmax(0, 10fr) auto; min-height: 0; overflow: hidden; border-radius: 14px; background: #0d0710; border: 1px solid var(--edge) }
p { margin: 0 }

.screen, .audience { position: relative; overflow: hidden; container-type: size }
.screen { border-bottom: 6px solid #0d0710 }

.curtain { position: absolute; inset-block: 0; width: 16%; background: linear-gradient(#0006, transparent 30%, #0007), repeating-linear-gradient(90deg, #6d1226 0, #b52a43 18px, #6d1226 34px); box-shadow: 0 0 30px #000; transition: translate 1.6s ease-in-out }
.curtain.left { left: 0 }
.curtain.right { right: 0 }
.curtain.left.open { translate: -84% 0 }
.curtain.right.open { translate: 84% 0 }

.title-card { position: absolute; inset: 0 18% 18%; display: grid; place-content: center; text-align: center; text-shadow: 0 2px 14px #000 }
.title-card p { color: var(--gold); font-size: 0.75rem; letter-spacing: 0.25em; text-transform: uppercase }
.title-card h2 { margin: 0; font-size: clamp(1.2rem, 5.2cqw, 3.2rem); font-style: italic; line-height: 1.1; text-wrap: balance }

.scene { position: absolute; top: 10px; left: calc(2.6% + 10px); padding: 3px 12px; border-radius: 99px; background: var(--tone); color: #170b1b; font-size: clamp(0.75rem, 1.8cqw, 1rem); font-weight: 700 }
.timer { position: absolute; inset: auto 0 0; height: 4px; background: var(--tone) }
.waiting { position: absolute; top: 10px; right: calc(2.6% + 10px); padding: 3px 12px; border-radius: 99px; background: #0d0710cc; font-size: clamp(0.7rem, 1.6cqw, 0.9rem) }
.subtitle { position: absolute; inset: auto 5% 4%; width: fit-content; margin-inline: auto; padding: 2px 10px; border-radius: 6px; background: #0d0710c4; color: #fff6c9; font-size: clamp(0.8rem, 2.2cqw, 1.35rem); line-height: 1.2; text-align: center }

.name { position: absolute; top: 56%; translate: -50% 0; padding: 1px 10px; border-radius: 99px; background: #0d0710d9; font-size: 0.8rem; font-weight: 700 }
/* The picture is scaled to cover its box, so the labels' places depend on both sides of it. */
.name.you { left: calc(50% - max(72cqh, 27.7cqw)); color: var(--you) }
.name.them { left: calc(50% + max(72cqh, 27.7cqw)); color: var(--them) }

.caption { display: grid; place-content: center; gap: 2px; min-height: 5rem; padding: 6px 16px; font: 1.2rem/1.3 var(--font-heading); text-align: center }
.tip strong, .opening { color: var(--them) }
.aside, .excuse { color: var(--faint); font: 0.85rem/1.3 var(--font-sans) }
.excuse { display: inline-block; padding: 1px 9px; border: 1px solid var(--edge); border-radius: 99px; vertical-align: 2px }
.outcome { font-style: italic; animation: fade-in 0.6s }
.outcome.returned, .outcome.took_hand { color: var(--gold) }

@keyframes fade-in { from { opacity: 0 } }

@media (max-width: 860px) {
  .stage { grid-template-rows: clamp(30vw, 18dvh, 38vw) clamp(35vw, 21dvh, 44vw) auto }
  .caption { min-height: 4.6rem; padding-inline: 8px; font-size: 1rem }
  .aside, .excuse { font-size: 0.78rem }
}

@media (max-width: 860px), (max-height: 601px) {
  /* Seats that were any narrower, or any wider, would lose a face or a hand to the cropping. */
  .running { grid-template-rows: minmax(0, 38vw) minmax(0, 44vw) auto }
  .running :global(.seats) { max-width: 280cqh; margin: auto }

  /* The names don't shrink with the picture, so they move out of its way. */
  .running .name { top: 1px; translate: none; padding: 0 6px; font-size: 0.75rem; line-height: 1.2 }
  .running .name.you { left: 4px }
  .running .name.them { left: auto; right: 4px }

  .scene, .waiting { top: 5px; padding: 1px 7px }
  .scene { left: calc(2.6% + 3px) }
  .waiting { right: calc(2.6% + 3px); max-width: calc(94.8% - 6.5rem); text-align: center }

  @media (orientation: landscape) {
    .running { grid-template-rows: minmax(0, 1fr) minmax(0, min(21vw, 42dvh)) auto }
  }
}

@media (max-width: 374px), (max-width: 860px) and (max-height: 719px), (max-height: 601px) {
  .subtitle { inset-inline: 3%; padding-inline: 6px }
  .running .caption { gap: 0; min-height: 4rem; padding: 2px 4px; font-size: 0.875rem; line-height: 1.2 }
  .excuse { padding: 0 6px; font-size: 0.7rem; vertical-align: 1px }
}
