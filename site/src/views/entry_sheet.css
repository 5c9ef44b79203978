button { --face-size: 2.6rem; gap: 0.7rem; font-size: 1.1rem; }
[aria-pressed="true"] { box-shadow: inset 0 0 0 2px var(--own); }
small { text-align: center; }
