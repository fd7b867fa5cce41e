.sheet { width: min(32rem, 100vw) }
.top { display: flex; align-items: start; justify-content: space-between; gap: 1rem }
h2 { font: 700 1.6rem/1.25 var(--font-heading); overflow-wrap: anywhere }

.history { display: block; margin-top: 1.25rem; padding: 0 0 0 0.5rem; list-style: none }

/* Each entry is a dot on a thread, which is filled if the line's amount was set there. */
.history li {
  position: relative;
  display: grid;
  grid-template-columns: minmax(0, 1fr) auto;
  gap: 0.3rem 1rem;
  margin: 0;
  padding: 0 0 1.5rem 1.25rem;
  border-inline-start: 2px solid var(--border);
  color: var(--muted-foreground);
}

.history li::before {
  content: "";
  position: absolute;
  top: 0;
  inset-inline-start: calc(-0.5rem - 1px);
  width: 1rem;
  height: 1rem;
  margin-top: 0.2rem;
  border: 2px solid var(--input);
  border-radius: 50%;
  background: var(--background);
}

.history .has-balance { color: var(--foreground) }
.history .has-balance::before { border-color: var(--primary); background: var(--primary) }
.history .final { border-color: transparent; font-weight: 700 }
.history small, .history div { grid-column: 1 / -1; font-weight: normal }
.balance { font-variant-numeric: tabular-nums }
