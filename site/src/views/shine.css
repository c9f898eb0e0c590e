/* It has room for two lines, so that nothing shifts as its words change. */
.shine { display: flex; align-items: center; gap: 0.5rem; min-height: 2rem; margin-top: 0.375rem }
small { font-size: 0.8rem; line-height: 1.2 }

/* It has the color of the Polish button, which spends the same cloths. */
button { flex: none; background: light-dark(#cfe3ee, #22343f) }
