@import "stet/look";

@palette { color: #f2c879 }

/* The page is always dark, since it's read at night by someone who hopes to go back to sleep. */
:root.dark {
  --night: #11132a;
  --lamp: #f2c879;
  --milk: #fbf3df;
  --first-twin: #f5b08b;
  --second-twin: #8ad4c8;
  --rest: #c3b5ff;
  --cold: #93c2f5;
  --gutter: clamp(0.65rem, 2vw, 1.25rem);
  --toast-height: 3rem;
  --top-bar-height: calc(var(--toast-height) + 0.25rem);
  --margin: max(var(--gutter), (100% - 78rem) / 2);

  --background: var(--night);
  --card: #1b1e3b;
  --popover: #222647;
  --muted: #222647;
  --secondary: #2b3055;
  --accent: #363c66;
  --border: #30355c;
  --input: #878db6;
  --foreground: #eeeaf4;
  --muted-foreground: #abaecb;
  --primary: var(--lamp);
  --primary-hover: #f7d697;
  --primary-foreground: var(--night);

  --radius: 14px;
  --font-size: 16px;
  --font-sans: ui-rounded, Nunito, "Segoe UI", Roboto, "Liberation Sans", sans-serif;
}

.twin-first { --own: var(--first-twin); }
.twin-second { --own: var(--second-twin); }

body {
  background: radial-gradient(70rem 26rem at 50% -8rem, #292c62, transparent) no-repeat, var(--night);
  font-variant-numeric: tabular-nums;
}

h1, h2, h3, p, dl, dd { margin: 0; }
h2 { font-size: 1.2rem; }

/* Every control is large enough for a thumb. */
button { min-height: 3rem; height: auto; font-weight: 600; touch-action: manipulation; }
button:where(:not(.primary, .ghost, .danger, .plain, [role="tab"], th *)) { background: var(--secondary); }
button:where(:not(.primary, .ghost, .danger, .plain, [role="tab"], th *)):active { background: var(--accent); }
input { min-height: 2.75rem; }

.panel {
  padding: var(--gutter);
  border: 1px solid var(--border);
  border-radius: 1.4rem;
  background: var(--card);
}

/* The screen scrolls above a row of tabs, which stays under the thumb. */
.frame { display: grid; grid-template: minmax(0, 1fr) auto / minmax(0, 1fr); height: 100dvh; }
.frame > main { display: flex; flex-direction: column; min-height: 0; }

.screen {
  display: flex;
  flex-direction: column;
  gap: var(--gutter);
  flex: 1;
  min-height: 0;
  margin: 0;
  padding: var(--gutter) var(--margin);
  overflow-y: auto;
}

.screen > * { flex: none; }

.top-bar { display: grid; flex: none; padding-inline: var(--margin); background: #0d0f22; color: var(--muted-foreground); }
.example { display: flex; justify-content: space-between; gap: 1rem; align-items: center; padding-block: 0.1rem; font-size: 0.85rem; line-height: 1.2; }
.example button { flex: none; min-height: 2rem; font-size: inherit; }

.dock {
  display: flex;
  justify-content: center;
  gap: 0.25rem;
  margin: 0;
  padding: 0.4rem var(--gutter) max(0.4rem, env(safe-area-inset-bottom));
  border: 0;
  border-top: 1px solid var(--border);
  background: #0d0f22;
  box-shadow: none;
}

.dock [role="tab"] {
  display: flex;
  flex: 0 1 11rem;
  flex-direction: column;
  gap: 0.1rem;
  min-height: 3.5rem;
  padding: 0;
  border: 0;
  border-radius: var(--radius);
  box-shadow: none;
  font-size: 0.85rem;
}

.dock svg { width: 1.35rem; height: 1.35rem; }
.dock [aria-selected="true"] { background: var(--card); color: var(--lamp); }

/* Toasts have a place of their own in the top bar, so that they cover no button and move none. */
.toast-place { display: flex; align-items: center; height: var(--top-bar-height); font-weight: 600; }
:root:has(.toast) .toast-place { visibility: hidden; }
.toasts { --toasts-inset: 0.125rem var(--toasts-end, 0.25rem) auto 0.25rem; display: flex; flex-direction: row; justify-content: end; gap: 0.25rem; width: auto; max-width: none; margin: 0; padding: 0; pointer-events: none; }
.toast { flex: 0 1 26rem; gap: 0.2rem; min-width: 0; height: var(--toast-height); margin: 0; padding: 1px 1px 1px 0.6rem; line-height: 1.1; pointer-events: auto; }
.toast > span { display: -webkit-box; min-width: 0; overflow: hidden; overflow-wrap: anywhere; -webkit-box-orient: vertical; -webkit-line-clamp: 2; }
.toast > button { flex: none; min-height: 2.75rem; margin: 0; }

/* The widget has no class for the toast with Undo, which is the one with a button besides its ×.
   Below, `.toast:not(&)` is any other toast. */
.toast:has(> button:not(.toast-dismiss)) {
  /* It stays put, at the end of the place. */
  order: 1;

  /* Of the others, only the newest shows. */
  .toast:not(&) ~ .toast:not(&) { display: none; }

  /* Beside Undo, that one is narrower and has no ×. */
  .offers-undo .toast:not(&) { flex-basis: 18rem; }
  .offers-undo .toast:not(&) .toast-dismiss { display: none; }
}

/* Two toasts side by side have smaller text. */
.offers-undo:has(.toast + .toast) span { font-size: 0.8rem; -webkit-line-clamp: 3; }

/* On a wider screen the example's note is beside the toasts' place, so they stop short of it. */
@media (width >= 48rem) {
  :root { --example-width: 22rem; }
  .top-bar { grid-template-columns: 1fr var(--example-width); }
  .toasts { --toasts-end: calc(var(--margin) + var(--example-width) + 0.5rem); }
}

/* On a very short screen the frame gives up room, so that the twins' buttons need no scrolling. */
@media (height < 42rem) {
  .screen { padding-top: 0.4rem; }
  .dock [role="tab"] { min-height: 3rem; }
}

/* A sheet sets its own width and margins in its style attribute. */
dialog.thumb-sheet { width: min(100%, 32rem) !important; margin-inline: auto !important; border-radius: 1.4rem 1.4rem 0 0; }
.pair { display: grid; grid-auto-columns: 1fr; grid-auto-flow: column; gap: 0.6rem; }
.pair > button { min-width: 0; min-height: 3.75rem; white-space: normal; }

/* A data table sets its columns' widths in style attributes, and they're too wide for a phone. */
.snug-table { --row-background: var(--card); margin: 0; padding: 0; }
.snug-table table { width: 100% !important; min-width: 0 !important; table-layout: auto !important; }
.snug-table :is(col, th) { width: auto !important; min-width: 0 !important; }
.snug-table :is(th, td) { height: 2.1rem; padding: 0 0.4rem; background: var(--card); }
