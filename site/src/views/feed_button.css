.feed { grid-column: 1 / -1; }
.feed > :global(button) { flex-direction: column; gap: 0.1rem; width: 100%; height: clamp(4.4rem, 9.5dvh, 5.5rem); padding: 0.25rem; font-size: clamp(1.05rem, 6cqi, 1.25rem); white-space: normal; background: #ffffff12; }
.feed > :global(button.start) { background: var(--own); color: var(--night); }
.feed > :global(button.finish) { background: var(--milk); color: var(--night); }
.feed > :global(button.stop) { background: var(--destructive); color: var(--night); }
small { color: inherit; font-size: clamp(0.72rem, 5cqi, 0.9rem); font-weight: 400; line-height: 1.15; }
