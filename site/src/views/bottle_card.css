.bottle { --tone: var(--lamp); --bottle-size: 2.3rem; display: grid; grid-template: auto 1fr auto / auto minmax(0, 1fr); gap: 0.6rem 0.9rem; padding: 0.9rem; }
.chilled { --tone: var(--cold); }
.past { --tone: var(--destructive); border-color: color-mix(in srgb, var(--destructive) 55%, var(--card)); }
.first { border-color: var(--lamp); }

.title { display: flex; flex-wrap: wrap; justify-content: space-between; gap: 0 0.5rem; align-items: center; }
h3 { font-size: 1.1rem; }
.use-first { padding: 0.1rem 0.6rem; border-radius: 1rem; background: var(--lamp); color: var(--night); font-size: 0.8rem; font-weight: 700; }
.where { color: var(--muted-foreground); }
.verdict { font-weight: 600; }
.soon { color: var(--warning); }
.past .verdict, .over { color: var(--destructive); }

.clocks { display: grid; grid-column: 1 / -1; grid-template-columns: auto 1fr auto; gap: 0.1rem 0.6rem; align-content: start; color: var(--muted-foreground); font-size: 0.85rem; }
.clock { display: grid; grid-column: 1 / -1; grid-template-columns: subgrid; align-items: center; }
.track { height: 0.35rem; overflow: hidden; border-radius: 1rem; background: var(--secondary); }
.track span { display: block; height: 100%; border-radius: inherit; background: var(--tone); }
.past .clock:not(.over) .track span { background: var(--input); }
.figure { display: flex; justify-content: end; gap: 0.2rem; align-items: center; }

.moves { display: grid; grid-auto-columns: 1fr; grid-auto-flow: column; grid-column: 1 / -1; gap: 0.35rem; }
.moves > :global(button) { flex-direction: column; gap: 0.1rem; min-width: 0; min-height: 3.4rem; padding: 0; font-size: 0.85rem; }
.split { display: grid; grid-column: 1 / -1; font-size: 0.85rem; }
