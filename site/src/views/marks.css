.marks { display: grid; gap: 10px; width: min(100%, 68rem); margin: auto; padding: 16px; border: 1px solid var(--edge); border-radius: 14px; background: var(--panel) }
h3 { margin: 0; color: var(--gold); font-size: 1.6rem }
p { margin: 0; color: var(--faint) }
b { color: var(--ink) }

ul { display: grid; gap: 6px; margin: 0; padding: 0; list-style: none }
li { --mark: #ff7f9c; display: flex; flex-wrap: wrap; align-items: center; gap: 4px 16px; margin: 0; padding: 8px 12px; border-left: 3px solid var(--mark); border-radius: 4px; background: var(--dark) }
.right { --mark: #8fd0a8 }
li > div { flex: 1 1 16rem }
strong { color: var(--them); font: 1.1rem/1.25 var(--font-heading) }
.verdict { flex: 0 1 23rem; color: var(--ink) }
.verdict b { color: var(--mark) }
.verdict span { white-space: nowrap }
