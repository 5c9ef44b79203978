.pinned { display: grid; flex: none; gap: 0.4rem; max-height: 40%; padding: var(--gutter) var(--margin) 0; overflow-y: auto; }
.pinned:not(:has(*)) { display: none; }
.panel { display: flex; justify-content: space-between; gap: 0.6rem; align-items: center; padding-block: 0.5rem; border-color: var(--warning); line-height: 1.3; }
.panel > :global(button) { flex: none; }
