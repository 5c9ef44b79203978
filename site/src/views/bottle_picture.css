svg { display: block; width: var(--bottle-size, 3rem); height: auto; flex: none; }
.teat { fill: #d9b98f; }
.glass { fill: #ffffff12; stroke: var(--tone, var(--lamp)); stroke-width: 2.5; }
.milk { fill: var(--milk); }
.collar { fill: var(--tone, var(--lamp)); }
.tag { fill: var(--night); }
text { fill: var(--foreground); font-size: 17px; font-weight: 700; text-anchor: middle; }
