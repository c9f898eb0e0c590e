.help { width: min(44rem, 100vw - 1.5rem); max-width: none }

ul {
  --portrait: 3.25rem;
  display: grid;
  grid-template-columns: repeat(auto-fit, minmax(15rem, 1fr));
  gap: 0.5rem 1rem;
  margin: 0;
  padding: 0;
}

li { display: flex; align-items: center; gap: 0.625rem; margin: 0 }
