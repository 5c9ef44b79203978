section { display: grid; grid-template-columns: minmax(0, 1fr); gap: 0.9rem; align-content: start; }
.baby { align-content: space-between; }
header { --face-size: 4.5rem; display: flex; gap: 1rem; align-items: center; }
.baby h2 { color: var(--own); font-size: 1.4rem; }
.now { display: grid; line-height: 1.35; }

dl { display: flex; flex-wrap: wrap; justify-content: space-between; gap: 0.6rem; }
dt, small, .how { color: var(--muted-foreground); font-size: 0.85rem; }
dd strong { display: block; font-size: clamp(1.1rem, 2.2vw, 1.45rem); line-height: 1.2; }

.chances dl > div { flex: 1; }
.chances dt { color: var(--foreground); font-size: 1rem; }
.chances strong { color: var(--rest); font-size: 2rem; }

.note { display: flex; gap: 0.75rem; align-items: center; padding-block: 0.7rem; }
.note span { flex: 1; min-width: 0; overflow-wrap: anywhere; }
.note :global(svg) { color: var(--lamp); }
.past, .past :global(svg) { color: var(--destructive); }

.milk { grid-template-columns: repeat(auto-fit, minmax(min(100%, 20rem), 1fr)); column-gap: 3rem; }
.sum { display: grid; gap: 0.9rem; align-content: start; }
.shares { display: flex; height: 1.6rem; overflow: hidden; border-radius: 0.5rem; }
.shares i { background: currentColor; }
.drunk { color: var(--milk); }
.discarded { color: var(--destructive); }
.remaining { color: var(--cold); }
