header { display: flex; gap: 0.5rem; align-items: center; }
hgroup { flex: 1; margin: 0; }
h1 { font-size: clamp(1.25rem, 3.5vw, 1.7rem); }
header button { width: 3rem; padding: 0; }

.halves { display: grid; grid-template-columns: repeat(auto-fit, minmax(min(100%, 22rem), 1fr)); gap: calc(var(--gutter) * 0.7); }
.notices { display: flex; flex-wrap: wrap; gap: 0.5rem calc(var(--gutter) * 0.7); }
.notices:empty { display: none; }
.notices > :global(*) { flex: 1 1 22rem; }
.overview { display: grid; grid-template-columns: minmax(0, 1fr); gap: calc(var(--gutter) * 0.7); }

@media (width >= 60rem) {
  .overview { grid-template-columns: minmax(0, 1fr) 22rem; }
}

/* These buttons stay under the thumb while the briefing scrolls. */
footer {
  position: sticky;
  bottom: calc(var(--gutter) * -1);
  z-index: 5;
  display: flex;
  justify-content: center;
  gap: 0.5rem;
  margin: auto calc(var(--gutter) * -1) calc(var(--gutter) * -1);
  padding: 1.25rem var(--gutter) 0.6rem;
  background: linear-gradient(transparent, var(--night) 1.1rem);
}

footer > :global(button) { flex: 0 1 11rem; min-width: 0; min-height: 3.4rem; padding-inline: 0.4rem; line-height: 1.15; white-space: normal; }
footer > :global(.primary) { flex-basis: 17rem; font-size: 1.1rem; }
form { display: grid; grid-template-columns: 1fr 5rem; gap: 0.5rem; max-width: none; }
form button { width: 100%; }
