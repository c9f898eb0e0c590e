.crate {
  --portrait: clamp(2.25rem, 7cqi, 5rem);
  container-type: inline-size;
  flex: 0 1 64.5rem;
  display: grid;
  grid-template-columns: repeat(3, minmax(0, 1fr));
  gap: 0.75rem;
}

button {
  --face: light-dark(#e6cda3, #3a2a1e);
  display: flex;
  align-items: center;
  justify-content: start;
  gap: 1cqi;
  padding: 0.5rem 1cqi;
  text-align: start;
}

span { display: grid; line-height: 1.25 }
em { color: var(--rind); font-style: normal; font-weight: 600 }
small { margin-top: 0.2rem; color: inherit; font-size: 0.8rem; line-height: 1.25 }

.rule { display: none; grid-column: 1 / -1; color: #fff6df; font-size: 0.75rem; text-align: center }

/* When the cards have no room for their rules, the chosen one's goes below them. */
@media (max-width: 1270px) {
  .rule { display: block }
  .crate { --portrait: clamp(2.25rem, 9cqi, 3.25rem); gap: 0.5rem }
  small { display: none }
  em { font-size: 0.75rem }
}

/* The rules for a phone are at the end of style.css. */
