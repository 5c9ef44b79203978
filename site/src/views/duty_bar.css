.duty { display: flex; gap: 1rem; align-items: center; }
.duty hgroup { margin: 0 auto 0 0; min-width: 0; }
.duty h1 { font-size: clamp(1.15rem, 3vw, 1.5rem); overflow-wrap: anywhere; }
.duty > :global(button) { flex: none; max-width: 50%; white-space: normal; }
time { color: var(--lamp); font-size: 1.9rem; font-weight: 600; white-space: nowrap; }

.begin { display: grid; gap: 0.8rem; justify-items: center; padding-block: clamp(1.5rem, 9dvh, 6rem); text-align: center; }
.begin p { color: var(--muted-foreground); }
.faces { --face-size: 6rem; display: flex; gap: 1rem; }
.choices { display: grid; grid-template-columns: 1fr 1fr; gap: 0.75rem; width: min(100%, 28rem); margin-top: 0.75rem; }
.choices > :global(button) { min-width: 0; min-height: 4.5rem; font-size: 1.25rem; }
