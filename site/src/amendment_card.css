.amendment {
  display: grid;
  grid-template-columns: auto minmax(0, 1fr) auto;
  align-items: start;
  gap: 0.75rem 1rem;
  scroll-margin-block: 6rem;
  break-inside: avoid;
}

.medallion {
  display: grid;
  place-items: center;
  min-width: 2.25rem;
  height: 2.25rem;
  border-radius: 2rem;
  background: color-mix(in oklab, var(--primary) 12%, var(--card));
  color: var(--primary-text);
  font: 700 1.1rem var(--font-heading);
}

.words { display: grid; gap: 0.35rem; padding-top: 0.2rem }
h3 { font: 400 1.25rem/1.35 var(--font-heading); overflow-wrap: anywhere }
.words > :global(p) { margin-block: 0 }
.beside:empty { display: none }

.contest, .relation { display: flex; gap: 0.5rem; max-width: none; font-size: 0.9rem }
.contest :global(svg), .relation :global(svg) { flex: none; width: 1.1em; height: 1.1em; margin-top: 0.2em }
.alternatives { color: var(--primary-text) }

@media (width < 44rem) {
  .amendment { grid-template-columns: auto minmax(0, 1fr) }
  .beside { grid-column: 1 / -1 }
}
