.stage {
  grid-area: stage;
  position: relative;
  overflow: hidden;
}

canvas {
  position: absolute;
  width: 100%;
  height: 100%;
  cursor: grab;
  outline-offset: -3px;
  touch-action: none;
}

canvas.aiming { cursor: pointer }

.tools {
  position: absolute;
  inset: auto 0.625rem 0.625rem;
  pointer-events: none;
  display: flex;
  gap: 0.375rem;
}

.tools button {
  border-radius: 2rem;
  background: var(--card);
  pointer-events: auto;
}

.peek { flex-shrink: 1; min-width: 0; margin-inline-end: auto }
.tools .peek[aria-pressed="true"] { background: #ffc93c; color: #43230f }

/* The camera keeps the heap below the awning, so a button here covers no dimple. */
.awning {
  position: absolute;
  inset: 0.25rem 0.625rem auto;
  display: flex;
  align-items: start;
  gap: 0.375rem;
  pointer-events: none;
}

/* It has the color of the ring round the shopper's orange, and is no larger on a touch screen. */
.awning button {
  flex: none;
  min-height: 2rem;
  margin-inline-start: auto;
  padding: 0 0.75rem;
  border: 2px solid white;
  border-radius: 2rem;
  background: #c0262d;
  color: white;
  font-size: 0.875rem;
  font-weight: 600;
  pointer-events: auto;
}

.reminder {
  position: relative;
  padding: 0.125rem 0.625rem;
  border-radius: 1rem;
  background: #43230f;
  color: #fff6df;
  font-size: 0.75rem;
}

/* On a wide screen, the shopper's own note is in view. */
@media (min-width: 861px) {
  .reminder { display: none }
}

/* The rules for a phone are at the end of style.css. */
