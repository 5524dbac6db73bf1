.encore { display: grid; gap: 12px; width: min(100%, 50rem); margin: 12px auto 0; text-align: center }
.buttons { display: flex; flex-wrap: wrap; justify-content: center; gap: 10px }
button { min-height: 2.9rem; padding-inline: 22px }
p { margin: 0; color: var(--faint) }
.suggestion { display: flex; flex-wrap: wrap; align-items: center; justify-content: center; gap: 8px 16px; padding: 12px; border: 1px solid var(--edge); border-radius: 14px; background: var(--panel) }
.tally { color: var(--ink); font: 700 1.1rem var(--font-heading) }
h3 { margin: 14px 0 0; font-size: 1.3rem }

ul { display: grid; grid-template-columns: repeat(auto-fit, minmax(10.5rem, 1fr)); gap: 8px; margin: 0; padding: 0; list-style: none }
li { display: grid; place-content: center; min-height: 3rem; margin: 0; padding: 4px 14px; border: 1px dashed var(--edge); border-radius: 4px; color: var(--faint) }

/* An ending that you've found is a ticket stub, with a notch at each end. */
.found { border: none; background: radial-gradient(circle at 0 50%, var(--dark) 7px, transparent 8px), radial-gradient(circle at 100% 50%, var(--dark) 7px, transparent 8px), #f3dfae; color: #4a1226; font: 700 1rem/1.1 var(--font-heading) }
