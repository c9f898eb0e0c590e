.closing {
  display: flex;
  flex-wrap: wrap;
  align-items: center;
  justify-content: center;
  gap: 0.5rem 1.25rem;
  padding: 0.75rem 1.25rem;
  border-radius: 1rem;
  background: var(--paper);
  outline: none;
}

div { flex: 1 1 14rem }
h2 { font-size: 1.5rem }
.stars { color: #e89400; font-size: 2.75rem; line-height: 1 }

@media (max-width: 560px) {
  div { flex-basis: 100%; text-align: center }
}

@media (orientation: landscape) and (max-width: 1000px) and (max-height: 500px) {
  .closing { gap: 0.25rem; padding: 0.5rem; font-size: 0.8rem }
  div { flex-basis: 100%; text-align: center }
  h2 { font-size: 1.15rem }
  .stars { font-size: 1.75rem }
}
