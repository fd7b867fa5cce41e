ol {
  display: grid;
  grid-template-columns: repeat(auto-fit, minmax(13rem, 1fr));
  gap: 1.25rem 2rem;
  max-width: none;
  padding: 0;
  list-style: none;
  counter-reset: step;
}

li { margin: 0; color: var(--muted-foreground); counter-increment: step }
b { display: block; color: var(--foreground); font: 700 1.15rem/1.6 var(--font-heading) }
b::before { content: counter(step) ". "; color: var(--primary-text) }
