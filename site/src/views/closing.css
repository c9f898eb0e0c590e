.closing {
  display: flex;
  flex-wrap: wrap;
  align-items: center;
  justify-content: center;
  gap: 0.5rem 1.25rem;
  padding: 0.75rem 1.25rem;
  border-radius: 1rem;
  background: var(--paper);
  outline: none;
}

div { flex: 1 1 14rem }
h2 { font-size: 1.5rem }
.stars { color: #e89400; font-size: 2.75rem; line-height: 1 }

/* The rules for a phone are at the end of style.css. */
