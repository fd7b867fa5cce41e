.next-step {
  display: flex;
  flex-wrap: wrap;
  align-items: center;
  gap: 0.75rem;
  padding: 1rem 1.25rem;
  border-radius: var(--radius);
  background: color-mix(in oklab, var(--primary) 8%, var(--background));
}

.next-step > :first-child { flex: 1 1 22rem; margin: 0 }

@media print {
  .next-step button, .next-step .button { display: none }
}
