.face { display: block; width: var(--face-size, 4rem); height: auto; flex: none; overflow: visible; }
.skin { fill: var(--own); }
.cheek { fill: #e2607a; opacity: 0.28; }
.ink { fill: var(--night); }
.milk { fill: var(--milk); stroke: var(--night); stroke-width: 2; }
.collar { fill: var(--lamp); stroke: var(--night); stroke-width: 2; }
.hair, .line, .snore { fill: none; stroke-width: 4; stroke-linecap: round; stroke-linejoin: round; }
.hair { stroke: var(--own); }
.line { stroke: var(--night); }
.snore { stroke: var(--own); stroke-width: 2.5; opacity: 0.7; }

@media (prefers-reduced-motion: no-preference) {
  .snore { animation: breathe 4s ease-in-out infinite; }
  .later { animation-delay: 0.8s; }
}

@keyframes breathe {
  50% { opacity: 0.15; }
}
