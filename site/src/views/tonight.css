.tonight { display: grid; grid-template-columns: minmax(0, 1fr); gap: var(--gutter); align-items: start; }
.nursery { display: grid; gap: calc(var(--gutter) * 0.7); }
.twins { display: grid; grid-template-columns: 1fr 1fr; gap: calc(var(--gutter) * 0.7); }

@media (width >= 60rem) {
  .tonight { grid-template-columns: minmax(0, 1fr) 25rem; }
}
