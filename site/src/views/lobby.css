.lobby { display: flex; flex-direction: column; justify-content: center; gap: 16px; padding: 4px 10px }
.lobby > * { margin: 0 }
h2 { font-size: 2rem; line-height: 1.12 }
.them { color: var(--them) }
ul { display: grid; gap: 12px; padding: 0; list-style: none }
li { margin: 0; padding-left: 12px; border-left: 3px solid var(--tone); color: var(--faint) }
li strong { color: var(--ink) }
.options { display: flex; flex-wrap: wrap; align-items: center; justify-content: space-between; gap: 8px }
.blind, .warn-me { align-items: center; min-height: 40px }
.blind small { display: block; color: var(--faint) }
.lobby > .warn-me { align-content: center; margin-block: -12px -8px }
.primary { min-height: 3.1rem; font-size: 1.1rem }

@media (max-width: 860px) {
  .lobby { gap: 12px }
  h2 { font-size: 1.35rem }
  /* The keyboard has to bring the box out from under the button. */
  :is(.blind, .warn-me) input { scroll-margin-block: 6rem }
  .primary { position: sticky; bottom: 8px; box-shadow: 0 0 18px 10px var(--dark) }
}
