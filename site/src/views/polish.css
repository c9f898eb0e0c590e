/* It stands beside the crate's cards, and looks like a smaller one. */
button {
  --face: light-dark(#cfe3ee, #22343f);
  display: grid;
  place-content: center;
  justify-items: center;
  flex: none;
  gap: 0;
  width: 6rem;
  padding: 0.25rem 0.125rem;
  line-height: 1.25;
  text-align: center;
}

/* It isn't faded, since its reason has to be read. */
.choice[aria-disabled="true"] { background: light-dark(#cdbfae, #332b25); opacity: 1 }

button :global(svg) { width: 1.25rem; height: 1.25rem; fill: #ffc93c; stroke-width: 1.5 }
button[aria-disabled="true"] :global(svg) { fill: none }
b { color: var(--rind); font-weight: 600 }

/* It always has room for two lines, so that nothing shifts as its words change. */
small { min-height: 2lh; color: inherit; font-size: 0.75rem; line-height: 1.15 }

@media (max-width: 1270px) {
  button { width: 4.5rem }
  b { font-size: 0.8rem }
  small { font-size: 0.66rem }
}

/* The rules for a phone are at the end of style.css. */
