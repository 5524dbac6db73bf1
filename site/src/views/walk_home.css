.walk { display: grid; grid-template-columns: minmax(0, 1fr); gap: 28px; padding-bottom: 40px }
.view { overflow: hidden; border: 1px solid var(--edge); border-radius: 14px }

.ending { max-width: 42rem; margin: -8px auto 0; font: 1.25rem/1.4 var(--font-heading); text-align: center }
.ending h2 { margin: 0; color: var(--gold); font-size: clamp(1.9rem, 4vw, 2.8rem); font-style: italic; outline: none }
.ending p { margin: 6px 0 0; text-wrap: balance }
q { color: var(--you); font-style: italic }
a { display: inline-block; margin-top: 10px; font: 0.95rem var(--font-sans) }
