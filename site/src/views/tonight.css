.tonight { display: grid; grid-template-columns: minmax(0, 1fr); gap: var(--gutter); }
.nursery { display: grid; align-content: start; gap: calc(var(--gutter) * 0.7); }
.twins { display: grid; grid-template-columns: 1fr 1fr; gap: calc(var(--gutter) * 0.7); }

@media (width >= 60rem) {
  .tonight { flex: 1 0 auto; grid-template: "nursery outlook" auto "nursery shelf" auto "ahead shelf" 1fr / minmax(0, 1fr) 25rem; row-gap: 0; }
  .outlook { grid-area: outlook; margin-bottom: 0.7rem; }
  .nursery { grid-area: nursery; }
  .tonight > :global(.shelf) { grid-area: shelf; }

  /* With no plan, the shelf takes the row of the plan's line, which would otherwise be a gap. */
  .tonight:not(.has-plan) > :global(.shelf) { grid-row-start: outlook; }

  /* However long the plan is, the shelf ends above the tabs. It has what's left of the screen after
     the top bar and these, each of which is the most that it takes, rounded up. */
  .has-plan > :global(.shelf) {
    --duty-bar: 3.125rem;
    --gutters-around-duty-bar: 2.5rem;
    --plan-line-and-its-margin: 3.5rem;
    --tabs: 4.375rem;

    position: sticky;
    top: 0;
    max-height: calc(100dvh - var(--top-bar-height) - var(--duty-bar) - var(--gutters-around-duty-bar) - var(--plan-line-and-its-margin) - var(--tabs));
  }

  .ahead { grid-area: ahead; margin-top: calc(var(--gutter) * 0.7); }
}
