.help { width: min(42rem, 100vw - 24px); max-width: none; background: var(--panel); color: var(--ink) }
h2 { font-size: 1.6rem; outline: none }
h3 { margin: 14px 0 4px; color: var(--gold); font-size: 1.15rem }
.warnings :global(svg) { color: var(--gold); stroke-width: 2.75 }
ul { margin: 0; padding-left: 1.1em }
:is(.manners, .habits) li::first-letter { text-transform: uppercase }
.scenes { columns: 17rem; padding: 0; list-style: none }
.scenes li { margin: 0 }
.scenes strong { color: var(--tone) }
.keys { display: block; columns: 17rem }
.primary { margin-top: 14px }
