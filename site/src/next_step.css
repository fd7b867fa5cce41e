.next-step {
  display: flex;
  flex-wrap: wrap;
  align-items: center;
  gap: 0.75rem;
  padding: 1rem 1.25rem;
  border-radius: var(--radius);
  background: color-mix(in oklab, var(--primary) 8%, var(--background));
}

.next-step > :first-child { flex: 1 1 22rem }
.next-step p { max-width: none; margin: 0 }
.next-step .turnout { min-height: 1lh }
.next-step > button:not(.primary) { background: var(--card); box-shadow: inset 0 0 0 1px var(--input) }
.next-step > button:not(.primary):hover { background: var(--muted) }

@media print {
  .next-step button, .next-step .button { display: none }
}
