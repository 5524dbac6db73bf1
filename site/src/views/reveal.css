.reveal { display: grid; grid-template-columns: repeat(auto-fit, minmax(min(22rem, 100%), 1fr)); gap: 16px; width: min(100%, 68rem); margin: auto }
section { display: grid; align-content: space-between; gap: 6px; padding: 16px; border: 1px solid var(--edge); border-radius: 14px; background: var(--panel) }
h3 { margin: 0; font-size: 1.35rem }
p { margin: 0; color: var(--faint); font-size: 0.9rem }
