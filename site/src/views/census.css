.census {
  --portrait: 1.75rem;
  display: grid;
  grid-template-columns: repeat(auto-fit, minmax(max(7rem, 40%), 1fr));
  gap: 0.25rem 1.25rem;
  margin: 0;
  padding: 0.25rem;
}

li { display: flex; align-items: center; gap: 0.375rem; margin: 0 }
b { margin-inline-start: auto }
.sales { grid-column: 1 / -1 }
