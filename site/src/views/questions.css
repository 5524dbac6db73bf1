.questions { display: flex; flex-wrap: wrap; justify-content: center; gap: 10px; text-align: left }
fieldset { display: flex; flex: 1 1 16.5rem; flex-flow: row wrap; align-content: space-between; gap: 8px 6px; max-width: 32rem; min-width: 0; margin: 0; padding: 12px; border: 1px solid var(--edge); border-radius: var(--radius); background: var(--panel) }

/* A floated legend is laid out like the fieldset's other children, and not on its border. */
legend { float: left; width: 100%; margin: 0; padding: 0; font-size: 0.85rem; font-weight: 400 }
strong { color: var(--them); font: 1.1rem/1.25 var(--font-heading) }

label { display: flex; flex: 1 1 auto; align-items: center; justify-content: center; gap: 5px; min-height: 44px; margin: 0; padding: 0 5px; border: 1px solid var(--edge); border-radius: var(--radius); font-size: 0.9rem; white-space: nowrap; cursor: pointer }
label:hover { border-color: var(--you) }
label:has(:checked) { border-color: var(--you); background: #16302f }
label span::first-letter { text-transform: uppercase }
input { margin: 0 }

.recalled { display: grid; gap: 2px }
.recalled b { color: var(--tone); font-size: 0.85rem }
.recalled small { color: var(--faint); font-size: 0.8rem; line-height: 1.25 }
