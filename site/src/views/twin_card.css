.twin {
  container-type: inline-size;
  display: grid;
  grid-template-rows: 1fr auto auto;
  gap: 0.8rem;
  min-width: 0;
  transition: background-color 0.4s, border-color 0.4s;
}

.awake {
  border-color: color-mix(in srgb, var(--own) 60%, var(--card));
  background: color-mix(in srgb, var(--own) 10%, var(--card));
}

header { --face-size: clamp(4rem, 32cqi, 7.5rem); display: flex; gap: 1rem; align-items: center; }
header > div { min-width: 0; }
h2 { overflow-wrap: anywhere; color: var(--own); font-size: clamp(1.3rem, 10cqi, 2rem); line-height: 1.15; }
.status-line { font-size: clamp(1rem, 6.5cqi, 1.3rem); font-weight: 600; }
.due { font-weight: 600; }
.waiting { color: var(--warning); }
small, dt { color: var(--muted-foreground); }

.facts { display: grid; gap: 0.2rem; }
.facts > div { display: flex; align-items: baseline; justify-content: space-between; gap: 0.4rem; }

.pad { display: grid; grid-template-columns: 1fr 1fr; gap: 0.5rem; }

.pad > :global(button) {
  flex-direction: column;
  gap: 0.2rem;
  min-width: 0;
  min-height: clamp(3.9rem, 9.5dvh, 5.5rem);
  padding: 0.25rem;
  background: #ffffff12;
  font-size: 1.05rem;
}

.pad > :global(button) :global(svg) { width: 1.4rem; height: 1.4rem; color: var(--own); }
.pad > :global(button:active) { background: #ffffff2b; }
.pad > :global(.current) { box-shadow: inset 0 0 0 2px var(--own); }

@container (width >= 19rem) {
  .facts { grid-template-columns: 3fr 3fr 2fr; }
  .facts > div { flex-direction: column; gap: 0; }
  dt { font-size: 0.85rem; }
}

@container (width < 14rem) {
  header { flex-direction: column; gap: 0.1rem; text-align: center; }
  .facts :is(dt, dd) { font-size: min(0.85rem, 9.5cqi); white-space: nowrap; }
  h2 { font-size: min(1.3rem, 14cqi); }
  .pad { gap: 0.35rem; }
  .pad > :global(button) { font-size: 0.95rem; }
}

/* On a short screen the heading gives up room, so that the buttons need no scrolling. */
@media (height < 50rem) {
  .twin { gap: 0.4rem; }
  header, .facts { line-height: 1.25; }

  @container (width < 14rem) {
    header { --face-size: 2.2rem; display: grid; grid-template-columns: auto 1fr; align-content: start; gap: 0 0.3rem; text-align: start; }
    header > div { display: contents; }
    header :is(p, small) { grid-column: 1 / -1; }
  }
}

@media (height < 42rem) {
  .pad > :global(button) { min-height: 3.5rem; }
}
