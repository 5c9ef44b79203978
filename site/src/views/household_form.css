form { display: grid; gap: 0.9rem; max-width: none; }
hgroup { margin-top: 0.6rem; }
.names { display: grid; grid-template-columns: 1fr 1fr; gap: 0.75rem; }
.names input { min-width: 0; width: 100%; }
.limit { display: grid; grid-template-columns: 1fr 4.8rem 5.8rem; gap: 0.5rem; align-items: center; }
.limit.single { grid-template-columns: 1fr 11.1rem; }
.limit small { display: block; color: var(--muted-foreground); }
.limit input { min-width: 0; width: 100%; text-align: end; }
.limit .input { padding-inline-end: 0.7rem; }
button { width: 100%; }
