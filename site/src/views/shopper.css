header, footer { display: flex; align-items: center; justify-content: space-between; gap: 0.5rem }
.badge { position: relative }
q { font-style: italic }
ol { display: grid; gap: 0.125rem; margin: 0.375rem 0; padding: 0 }
li { display: flex; align-items: center; gap: 0.5rem; margin: 0 }

/* These have the colors of the marks on the canvas. */
li i {
  width: 1.125rem;
  border-radius: 50%;
  background: #17508f;
  color: white;
  font: 700 0.75rem / 1.125rem var(--font-sans);
  text-align: center;
}

.sold i { background: #c0262d }
.refusal { margin-top: 0.25rem; font-size: 0.8rem }
