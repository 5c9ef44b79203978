p { display: flex; flex-wrap: wrap; justify-content: space-between; gap: 0.5rem 1rem; align-items: center; padding-block: 0.7rem; border-color: var(--warning); }
