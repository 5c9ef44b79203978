.shelf { display: grid; gap: 0.7rem; }
header { display: flex; justify-content: space-between; align-items: center; }
ul { display: grid; grid-template-columns: repeat(auto-fill, minmax(min(100%, 20rem), 1fr)); gap: 0.7rem; margin: 0; padding: 0; list-style: none; }
.none { padding: 2rem 1.5rem; border: 1px dashed var(--input); border-radius: 1.4rem; color: var(--muted-foreground); text-align: center; }

/* Beside the twins, the shelf scrolls by itself so that they stay in view. */
@media (width >= 60rem) {
  .shelf { contain: size; display: flex; flex-direction: column; margin-bottom: calc(var(--gutter) * -1); }
  ul { grid-auto-rows: max-content; padding-bottom: var(--gutter); overflow-y: auto; scrollbar-width: thin; }
}
