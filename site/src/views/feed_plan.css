/* This is as tall with one line as with two, so that the buttons below it stay put. */
.plan-summary { --tone: var(--success); display: flex; justify-content: start; gap: 0.6rem; align-items: center; width: 100%; height: 2.75rem; min-height: 0; padding: 0 0.8rem; border: 1px solid var(--tone); border-radius: var(--radius); background: color-mix(in srgb, var(--tone) 14%, var(--card)); font-size: clamp(0.9rem, 2.2vw, 1rem); font-weight: 600; line-height: 1.15; text-align: start; white-space: normal; }
.plan-summary :global(svg) { flex: none; color: var(--tone); }
.short { --tone: var(--warning); }

.plan { display: grid; grid-template-columns: minmax(0, 1fr); gap: 0.5rem; align-content: start; scroll-margin-bottom: 5rem; }
.to-make { color: var(--warning); font-weight: 600; }
