.thoughts { width: min(100%, 68rem); margin: auto }
.speakers, li { display: grid; grid-template-columns: 1fr 13rem 1fr; gap: 0 16px }
.speakers { position: sticky; top: 0; z-index: 1; padding: 10px 0; border-bottom: 1px solid var(--edge); background: var(--dark) }
h3 { margin: 0; color: var(--who); font-size: 1.4rem }
ol { display: grid; gap: 12px; margin: 14px 0 0; padding: 0; list-style: none }
li { margin: 0 }

.yours { --who: var(--you); grid-area: 1 / 1; text-align: right }
.theirs { --who: var(--them); grid-area: 1 / 3 }
li > :is(.yours, .theirs) { align-content: center; padding: 10px 16px; border-radius: 14px; background: color-mix(in srgb, var(--who) 15%, var(--dark)) }
li > .quiet { background: color-mix(in srgb, var(--who) 5%, var(--dark)) }
p { margin: 0; font: italic 1.15rem/1.3 var(--font-heading); white-space: pre-line }

.shot { display: grid; grid-area: 1 / 2; align-content: center; text-align: center }
.shot > span { color: var(--tone) }
.shot small { color: var(--faint); font-size: 0.78rem; line-height: 1.25 }

.deed { display: block; color: var(--who); font-size: 0.78rem }
.deed.meant { color: var(--gold); font-weight: 700 }
.event { display: inline-block; margin-top: 6px; padding: 1px 10px; border-radius: 10px; background: var(--gold); color: var(--dark); font-size: 0.78rem; font-weight: 700 }
.event.cooling { background: #9db8d9 }
.guard { display: block; width: fit-content; margin-top: 6px; padding: 0 9px; border: 1px solid var(--them); border-radius: 10px; color: var(--them); font-size: 0.78rem; font-weight: 700 }

@media (max-width: 860px) {
  .speakers, li { grid-template-columns: 1fr 1fr; gap: 5px 6px }
  h3 { font-size: 1.05rem }
  h3.theirs { grid-column: 2 }
  .shot { grid-area: 1 / 1 / 2 / 3 }
  li > .yours { grid-area: 2 / 1 }
  li > .theirs { grid-area: 2 / 2 }
  li > :is(.yours, .theirs) { padding: 8px 10px }
  p { font-size: 1rem }
  .deed { line-height: 1.25 }
}
