.crate {
  --portrait: clamp(2.25rem, 7cqi, 5rem);
  container-type: inline-size;
  flex: 0 1 64.5rem;
  display: grid;
  grid-template-columns: repeat(3, minmax(0, 1fr));
  gap: 0.75rem;
}

button {
  display: flex;
  align-items: center;
  justify-content: start;
  gap: 1cqi;
  padding: 0.5rem 1cqi;
  border-radius: 1rem;
  background: light-dark(#e6cda3, #3a2a1e);
  color: var(--foreground);
  box-shadow: 0 3px 0 #0004;
  text-align: start;
  transition: translate 120ms, background 120ms;
}

button:hover { background: var(--paper) }
button:focus-visible { outline: 3px solid white; outline-offset: 4px }

button[aria-pressed="true"] {
  background: var(--paper);
  box-shadow: 0 0 0 4px #ffb52e, 0 8px 8px #0005;
  translate: 0 -3px;
}

span { display: grid; line-height: 1.25 }
strong { font: 700 1.15rem var(--font-heading) }
em { color: var(--rind); font-style: normal; font-weight: 600 }
small { margin-top: 0.2rem; color: inherit; font-size: 0.8rem; line-height: 1.25 }

.rule { display: none; grid-column: 1 / -1; color: #fff6df; font-size: 0.75rem; text-align: center }

/* When the cards have no room for their rules, the chosen one's goes below them. */
@media (max-width: 1270px) {
  .rule { display: block }
  .crate { --portrait: clamp(2.25rem, 9cqi, 3.25rem); gap: 0.5rem }
  small { display: none }
  em { font-size: 0.75rem }
}

@media (max-width: 560px), (orientation: landscape) and (max-width: 1000px) and (max-height: 500px) {
  .crate { --portrait: 3.25rem }
  button { flex-direction: column; gap: 0.125rem; padding: 0.375rem 0.125rem; text-align: center }
  strong { font-size: min(1rem, 6.6cqi) }
  em { font-size: 0.66rem }
}

@media (orientation: landscape) and (max-width: 1000px) and (max-height: 500px) {
  .crate { --portrait: 2.5rem }
}
