.score {
  display: grid;
  grid-template-columns: 1fr auto;
  align-items: baseline;
}

.total strong { font: 700 2.5rem / 1 var(--font-heading) }

.meter {
  grid-column: 1 / -1;
  position: relative;
  height: 0.625rem;
  margin: 0.625rem 0 1.375rem;
  border-radius: 1rem;
  background: var(--groove);
}

.fill {
  height: 100%;
  border-radius: inherit;
  background: linear-gradient(90deg, #ffb52e, #f27a12);
  transition: width 400ms;
}

.goal {
  position: absolute;
  top: -0.5rem;
  display: grid;
  justify-items: center;
  font-size: 0.75rem;
  translate: -50%;
}

.goal :global(svg) { width: 1.5rem; height: 1.5rem; fill: var(--paper); stroke: #a88a5e; stroke-width: 1.5 }
.earned :global(svg) { fill: #ffc93c; stroke: #a85b00 }

/* The rules for a phone are at the end of style.css. */
