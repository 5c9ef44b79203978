.timeline { display: grid; gap: 0.5rem; }
.lanes { display: grid; grid-template-columns: fit-content(20%) 1fr; gap: 0.4rem 0.75rem; align-items: center; padding-inline-end: 0.5rem; }
.name { overflow: hidden; color: var(--own, var(--foreground)); font-weight: 600; text-overflow: ellipsis; white-space: nowrap; }

.lane { position: relative; height: 1.6rem; border-radius: 0.4rem; background: #ffffff0a; }
.lane i { position: absolute; inset-block: 0; min-width: 3px; }
.lane .fed { inset-block: 0.4rem; min-width: 5px; }
.lane .chance { inset-block: 0.4rem; }
.lane .change { top: auto; bottom: -0.15rem; translate: -50%; }

.sleep { border-radius: 0.4rem; background: var(--own); }
.fed { border-radius: 1rem; background: var(--milk); }
.change { width: 0.5rem; height: 0.5rem; border-radius: 1px; outline: 2px solid var(--card); background: var(--lamp); rotate: 45deg; }
.shift { background: #474e85; box-shadow: 1px 0 #474e85; }
.chance { border-radius: 1rem; background: var(--rest); }

.hours { position: relative; grid-column: 2; height: 1.3rem; color: var(--muted-foreground); font-size: 0.8rem; }
.hours span { position: absolute; translate: -50%; white-space: nowrap; }
.hours span::before { content: ""; position: absolute; top: -0.35rem; left: 50%; height: 0.3rem; border-left: 1px solid var(--input); }

.legend { display: flex; flex-wrap: wrap; justify-content: center; gap: 0.1rem 1.1rem; margin: 0; padding: 0; color: var(--muted-foreground); font-size: 0.8rem; list-style: none; }
.legend li { display: flex; gap: 0.4rem; align-items: center; margin: 0; }
.legend i:not(.change) { width: 1.2rem; height: 0.6rem; }
.legend .sleep { background: linear-gradient(90deg, var(--first-twin) 50%, var(--second-twin) 50%); }
