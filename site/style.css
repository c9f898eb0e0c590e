@import "stet/look";

@palette { color: #d2570a; gray: warm }

:root {
  --radius: 0.75rem;
  --font-heading: "Iowan Old Style", "Palatino Linotype", Palatino, Georgia, serif;
  --rind: light-dark(#963800, #ffb066);
  --paper: light-dark(#fdf4e1, #231b16);
}

.market {
  display: grid;
  grid-template: "stage" 1fr "counter" auto / 1fr;
  height: 100dvh;
  background: var(--paper);
}

.counter {
  grid-area: counter;
  display: grid;
  min-height: 8.25rem;
  padding: 0.875rem;
  border-top: 4px solid #4d2b13;
  background: repeating-linear-gradient(#86522a 0 2.6rem, #603818 0 2.75rem);
}

.portrait { flex: none; width: var(--portrait); height: var(--portrait) }
