.log { display: grid; grid-template-columns: minmax(0, 1fr); gap: 0.8rem; width: min(100%, 44rem); margin-inline: auto; }
.filters { display: grid; grid-auto-columns: 1fr; grid-auto-flow: column; gap: 0.4rem; }
.filters button { min-width: 0; padding-inline: 0.25rem; overflow: hidden; }
.filters [aria-pressed="true"] { box-shadow: inset 0 0 0 2px var(--lamp); color: var(--lamp); }

ol { display: grid; gap: 0.3rem; margin: 0; padding: 0; list-style: none; }
li { margin: 0; }
h2 { padding: 0.7rem 0.2rem 0.4rem; color: var(--muted-foreground); font-size: 0.9rem; }

.entry { display: flex; gap: 0.7rem; align-items: center; width: 100%; padding: 0.4rem 0.9rem; border-radius: var(--radius); background: var(--card); font-weight: 400; text-align: start; }
.entry time { flex: none; width: 4.2rem; color: var(--muted-foreground); font-size: 0.9rem; white-space: nowrap; }
.entry span { flex: 1; min-width: 0; color: var(--own, inherit); overflow-wrap: anywhere; }
.entry :global(svg) { flex: none; color: var(--own, var(--muted-foreground)); }
.entry .pencil { color: var(--input); }
