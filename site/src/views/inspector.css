/* The height is fixed, so that the buttons stay put as the words change. */
.about {
  --portrait: 4.25rem;
  display: flex;
  align-items: center;
  gap: 0.75rem;
  min-height: 5.25rem;
}

footer { display: flex; flex-wrap: wrap; gap: 0.375rem; margin-top: 0.5rem }
footer .primary { flex: 1 }
