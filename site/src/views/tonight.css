.tonight { display: grid; grid-template-columns: minmax(0, 1fr); gap: var(--gutter); }
.nursery { display: grid; align-content: start; gap: calc(var(--gutter) * 0.7); }
.twins { display: grid; grid-template-columns: 1fr 1fr; gap: calc(var(--gutter) * 0.7); }

@media (width >= 60rem) {
  .tonight { flex: 1 0 auto; grid-template-columns: minmax(0, 1fr) 25rem; }
}
