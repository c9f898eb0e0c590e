/* It has room for two lines, so that nothing shifts as its words change. */
.shine { display: flex; align-items: center; gap: 0.5rem; min-height: 2rem; margin-top: 0.375rem }
small { font-size: 0.8rem; line-height: 1.2 }

/* It has the color of the Polish button, which spends the same cloths. */
button { flex: none; background: light-dark(#cfe3ee, #22343f) }

.sparkle { position: absolute; inset: -0.5rem -0.8rem auto auto; display: flex }
.sparkle :global(svg) { width: 1.25rem; height: 1.25rem; fill: #ffc93c; stroke: #a85b00; stroke-width: 1.5 }

@media (prefers-reduced-motion: no-preference) {
  .sparkle { animation: twinkle 900ms ease-out }
}

@keyframes twinkle {
  from { scale: 0; rotate: -60deg }
  25% { scale: 1.3; rotate: 0deg }
  50% { scale: 0.9 }
  75% { scale: 1.15 }
}
