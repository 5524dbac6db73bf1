.choices { display: grid; grid-template-rows: auto repeat(6, minmax(0, 1fr)) auto; gap: 8px; min-height: 0 }

.nerve { display: flex; align-items: center; gap: 8px; padding: 2px 4px }
.nerve small { margin-left: auto; color: var(--faint) }
.hearts, .cost { display: flex; gap: 2px }
.hearts { font-size: 1.2rem }
.full { color: #ff6b8b; fill: currentColor }
.spent { color: #75607e }

.choice { position: relative; display: grid; grid-template-columns: 1fr; align-content: center; gap: 2px; overflow: hidden; padding: 4px 14px 8px 46px; border: 1px solid var(--edge); border-radius: var(--radius); background: var(--panel); text-align: left; opacity: 1; transition: background 0.15s, border-color 0.15s }
.choice:enabled:hover { border-color: var(--you); background: #2a1b33 }
.choice strong { font-size: 1.05rem }
.choice kbd { position: absolute; top: 50%; left: 13px; translate: 0 -55% }
.choice:disabled { background: none; color: #8d7c92 }
.choice:disabled:not(.made) { --says: #6c5b73 }
.choice:disabled:not(.made) .cost { filter: grayscale(1); opacity: 0.5 }
.choice.made { border-color: var(--you); background: #16302f; color: var(--ink) }

.says-little { --says: #9db8d9 }
.says-hint { --says: var(--gold) }
.says-great_deal { --says: #ff7f9c }
.about { display: flex; justify-content: space-between; gap: 0 8px; font-size: 0.85rem }
.alibi { font-style: italic; opacity: 0.8 }
.says { color: var(--says); font-weight: 600; white-space: nowrap }
.gauge { position: absolute; bottom: 0; left: 0; height: 4px; background: var(--says); transition: width 0.4s }
.cost { position: absolute; top: calc(50% - 1.25rem); right: 14px; font-size: 0.85rem }

.caution { display: flex; align-items: center; gap: 4px; color: var(--gold); font-weight: 600 }
.caution :global(svg) { stroke-width: 2.75 }
.caution small { color: inherit; font-size: inherit }
.choice:disabled:not(.made) .caution { color: inherit }

.next { min-height: 2.9rem }

/* A warning has a line of its own, which the others close up for. */
@media (min-width: 861px) and (min-height: 602px) {
  .warned { gap: 0; padding-top: 2px; line-height: 1.2 }
  .warned strong { justify-self: start }
  .warned .about { flex-wrap: wrap }
  .warned .cost { top: calc(50% - 1.6rem) }
  .caution { flex-basis: 100% }
}

@media (max-width: 860px), (max-height: 601px) {
  .choices { grid-template: auto repeat(3, minmax(4.1rem, auto)) auto / 1fr 1fr; gap: 6px; min-height: auto }
  .nerve, .next { grid-column: 1 / -1 }
  .choice { gap: 0; padding-inline: 10px }
  .choice kbd { display: none }
  .choice strong { font-size: 0.9rem; line-height: 1.25 }
  .about { flex-wrap: wrap; align-items: center; gap: 0 4px; font-size: 0.76rem; line-height: 1.25 }
  .alibi { flex-basis: 100% }
  .cost { position: static; font-size: 0.75rem }

  /* There's only room for the sign, so its words are left to a screen reader. */
  .caution { margin-left: auto }
  .caution small { position: absolute; width: 1px; height: 1px; overflow: hidden; clip-path: inset(50%); white-space: nowrap }
}

/* With less room still, your nerve shares the last row. */
@media (max-width: 374px), (max-width: 860px) and (max-height: 719px), (max-height: 601px) {
  .choices { grid-template-rows: repeat(3, minmax(3.3rem, 1fr)) auto; gap: 4px }
  .nerve { grid-area: 4 / 1; flex-wrap: wrap; align-content: center; gap: 0 6px; padding: 0 2px; font-size: 0.875rem; line-height: 1.25 }
  .nerve small { flex-basis: 100%; font-size: 0.7rem }
  .hearts { font-size: 1rem }
  .next { grid-area: 4 / 2; min-height: 40px }
  .choice { padding: 2px 5px 6px }
  .choice strong { font-size: clamp(0.78rem, 2.1vmax, 0.9rem); line-height: 1.2 }
  .about { font-size: 0.7rem; line-height: 1.2 }
  .cost { font-size: 0.7rem }
}
