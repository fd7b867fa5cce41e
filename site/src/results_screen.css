.votes { display: grid; justify-items: start; gap: 0.5rem; min-width: 12rem; padding-top: 0.3rem }
.reason { max-width: 46rem; margin-top: 0.35rem }
.tally { font-size: 0.95rem }

.bar { position: relative; width: 100%; background: var(--border) }
.bar span { background: var(--primary) }
.bar.defeated span { background: var(--input) }

/* A notch marks the half that an amendment has to get past. */
.bar::after { content: ""; position: absolute; inset-block: 0; left: calc(50% - 1px); width: 2px; background: var(--card) }
