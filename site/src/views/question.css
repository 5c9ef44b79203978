.question {
  --face-size: 3rem;
  display: grid;
  grid-template-columns: auto 1fr;
  gap: 0.6rem 0.9rem;
  align-items: center;
  padding: 0.8rem;
  border-color: var(--lamp);
  background: color-mix(in srgb, var(--lamp) 9%, var(--card));
}

h2 { font-size: 1.1rem; }
p { font-size: 0.95rem; line-height: 1.35; }
small { color: var(--muted-foreground); font-weight: 400; }
.answers { display: flex; flex-wrap: wrap; grid-column: 1 / -1; gap: 0.4rem; }
.answers > :global(button) { flex: 1 1 auto; white-space: normal; }
