.settings { display: grid; gap: 1rem; width: min(100%, 36rem); margin-inline: auto; }
