.twins > :global(button) { flex-direction: column; padding: 1rem 0.5rem; font-size: 1.2rem; }
small { font-size: 0.85rem; font-weight: 400; }
.level { --bottle-size: 3.75rem; display: grid; grid-template-columns: auto 1fr; gap: 1.25rem; align-items: center; }
.level > div { display: grid; gap: 0.5rem; }
input { width: 100%; }
