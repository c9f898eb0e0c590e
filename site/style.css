@import "stet/look";

@palette { color: #d2570a; gray: warm }

:root {
  --radius: 0.75rem;
  --font-heading: "Iowan Old Style", "Palatino Linotype", Palatino, Georgia, serif;
  --paper: light-dark(#fdf4e1, #231b16);
}

.market {
  display: grid;
  grid-template: "stage" 1fr / 1fr;
  height: 100dvh;
  background: var(--paper);
}
