.welcome {
  display: grid;
  grid-template-columns: repeat(auto-fit, minmax(min(100%, 20rem), 1fr));
  align-items: center;
  gap: 2rem 3rem;
  max-width: 62rem;
  min-height: 100dvh;
  margin-inline: auto;
  padding: 2rem 1.25rem;
}

.emblem { width: 3.5rem; height: 3.5rem; stroke-width: 1.25; color: var(--primary-text) }
h1 { font-size: clamp(2rem, 5vw, 3rem); line-height: 1.1 }
/* On a phone, the form comes before the explanation. */
@media (width < 46rem) {
  .welcome { grid-template-columns: minmax(0, 1fr); align-content: start; gap: 1.25rem }
  .welcome > :first-child { display: contents }
  .welcome :global(ol) { order: 1 }
}
