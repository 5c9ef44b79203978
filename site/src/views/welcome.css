main {
  display: grid;
  grid-template-columns: repeat(auto-fit, minmax(min(100%, 24rem), 1fr));
  gap: 2rem 3.5rem;
  align-items: center;
  align-content: center;
  min-height: 100dvh;
  max-width: 68rem;
  margin: auto;
  padding: 1.5rem var(--gutter);
}

header { display: grid; gap: 1.1rem; justify-items: center; text-align: center; }
h1 { font-size: clamp(2rem, 5vw, 3rem); line-height: 1.1; }
p { max-width: 27rem; font-size: 1.1rem; }
small { color: var(--muted-foreground); }
.faces { --face-size: clamp(6rem, 14vw, 9rem); display: flex; gap: 1rem; }
