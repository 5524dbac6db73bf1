.corner { display: grid; gap: 14px; text-align: center }
.view { overflow: hidden; border: 1px solid var(--edge); border-radius: 14px }
h2 { margin: 6px 0 0; font-size: clamp(1.4rem, 3vw, 2rem); outline: none }
.evidence, .prompt { max-width: 40rem; margin: 0 auto; color: var(--faint); text-wrap: balance }

.partings { display: grid; grid-template-columns: repeat(auto-fit, minmax(15rem, 1fr)); gap: 10px; margin-top: 6px }
button { display: grid; grid-template-columns: 1fr; align-content: center; gap: 6px; padding: 16px; border: 1px solid var(--edge); border-radius: var(--radius); background: var(--panel); text-align: center; transition: opacity 0.5s }
button:enabled:hover { border-color: var(--you) }
q { color: var(--you); font: italic 1.25rem/1.25 var(--font-heading) }
small { color: var(--faint) }
