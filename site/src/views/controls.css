.sheet-body { display: grid; gap: 1.1rem; text-align: start; }
.sheet-title { display: flex; justify-content: space-between; gap: 1rem; align-items: center; }
.sheet-title h2 { overflow-wrap: anywhere; }
.sheet-title button { flex: none; }

.stepper { display: grid; grid-template-columns: 4.5rem 1fr 4.5rem; align-items: center; }
.stepper button { height: 3.75rem; }
.reading { display: grid; text-align: center; }
.reading small { color: var(--muted-foreground); }
.reading output { font-size: 1.7rem; font-weight: 700; line-height: 1.2; }

.time-picker { display: grid; gap: 0.5rem; }
.nudges { display: grid; grid-template-columns: repeat(6, 1fr); gap: 0.3rem; }
.nudges button { min-width: 0; padding: 0; }
