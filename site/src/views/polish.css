/* It stands beside the crate's cards, and looks like a smaller one. */
button {
  display: grid;
  place-content: center;
  justify-items: center;
  flex: none;
  gap: 0;
  width: 6rem;
  padding: 0.25rem 0.125rem;
  border-radius: 1rem;
  background: light-dark(#cfe3ee, #22343f);
  color: var(--foreground);
  box-shadow: 0 3px 0 #0004;
  line-height: 1.25;
  text-align: center;
  transition: translate 120ms, background 120ms;
}

button:hover { background: var(--paper) }
button:focus-visible { outline: 3px solid white; outline-offset: 4px }

button[aria-pressed="true"] {
  background: var(--paper);
  box-shadow: 0 0 0 4px #ffb52e, 0 8px 8px #0005;
  translate: 0 -3px;
}

/* It isn't faded, since its reason has to be read. */
button[aria-disabled="true"] { background: light-dark(#cdbfae, #332b25); opacity: 1 }

button :global(svg) { width: 1.25rem; height: 1.25rem; fill: #ffc93c; stroke-width: 1.5 }
button[aria-disabled="true"] :global(svg) { fill: none }
strong { font: 700 1.15rem var(--font-heading) }
b { color: var(--rind); font-weight: 600 }

/* It always has room for two lines, so that nothing shifts as its words change. */
small { min-height: 2lh; color: inherit; font-size: 0.75rem; line-height: 1.15 }

@media (max-width: 1270px) {
  button { width: 4.5rem }
  b { font-size: 0.8rem }
  small { font-size: 0.66rem }
}

@media (max-width: 560px), (orientation: landscape) and (max-width: 1000px) and (max-height: 500px) {
  button { align-self: start; width: 3.75rem; padding-block: 0.5rem }
  strong { font-size: 1rem }
}
