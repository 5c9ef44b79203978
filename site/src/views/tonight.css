.tonight { display: grid; grid-template-columns: minmax(0, 1fr); gap: var(--gutter); }
.nursery { display: grid; align-content: start; gap: calc(var(--gutter) * 0.7); }
.twins { display: grid; grid-template-columns: 1fr 1fr; gap: calc(var(--gutter) * 0.7); }

@media (width >= 60rem) {
  .tonight { flex: 1 0 auto; grid-template: "nursery outlook" auto "nursery shelf" auto "ahead shelf" 1fr / minmax(0, 1fr) 25rem; row-gap: 0; }
  .outlook { grid-area: outlook; margin-bottom: 0.7rem; }
  .nursery { grid-area: nursery; }
  .tonight > :global(.shelf) { grid-area: shelf; }

  /* With no plan, the shelf takes the row of the plan's line, which would otherwise be a gap. */
  .nursery:first-child ~ :global(.shelf) { grid-row-start: outlook; }

  /* However long the plan is, the shelf ends above the tabs. */
  .outlook ~ :global(.shelf) { position: sticky; top: 0; max-height: calc(100dvh - 16.75rem); }
  .ahead { grid-area: ahead; margin-top: calc(var(--gutter) * 0.7); }
}
