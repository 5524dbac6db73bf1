header { display: flex; align-items: center; gap: 24px; height: 56px }
h1 { margin: 0; color: var(--gold); font-size: 1.5rem; font-style: italic; white-space: nowrap }
.tools { display: flex; gap: 2px; margin-left: auto }

.reel { display: flex; flex: 0 1 38rem; align-items: center; gap: 3px }
.reel i { flex: 1; height: 12px; border-radius: 2px; background: var(--tone, #2c1e34) }
.reel small { min-width: 5.6rem; color: var(--faint); text-align: right; white-space: nowrap }

@media (max-width: 860px) {
  header { flex-wrap: wrap; gap: 0; height: auto; padding: 2px 0 4px }
  h1 { font-size: 1.2rem }
  .reel { flex-basis: 100%; order: 1; gap: 2px }
  .reel i { height: 7px }
}

@media (max-width: 860px), (max-height: 601px) {
  .in-film { flex: none; height: auto; padding: 0 0 2px 4px }
  .in-film h1 { font-size: 1.2rem }
  .tools button { min-width: 40px; min-height: 40px }
  .reel small { min-width: 4.9rem; padding-right: 4px; font-size: 0.75rem; line-height: 1.1 }

  @media (orientation: landscape) {
    .in-film { flex-wrap: nowrap; gap: 12px; padding-bottom: 0 }
    .reel { flex-basis: 100%; order: 0 }
  }
}
