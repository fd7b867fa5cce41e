.ballot { max-width: none }
.missed { outline: 2px solid var(--destructive) }

.privacy, .casting p { display: flex; align-items: center; gap: 0.5rem; max-width: none }
.privacy :global(svg), .casting :global(svg) { flex: none }

.yes-or-no { display: flex; gap: 0.5rem }

.yes-or-no label {
  display: flex;
  flex: 1;
  align-items: center;
  justify-content: center;
  gap: 0.5rem;
  min-width: 6rem;
  min-height: 3rem;
  border: 1px solid var(--input);
  border-radius: var(--radius);
  font-weight: 600;
  cursor: pointer;
}

.yes-or-no input { margin: 0 }
.yes-or-no label:hover { background: var(--muted) }

.yes-or-no label:has(:checked) {
  border-color: var(--primary);
  background: color-mix(in oklab, var(--primary) 12%, var(--card));
  box-shadow: inset 0 0 0 1px var(--primary);
}

/* This stays in sight, so that nobody leaves thinking that filling in a ballot has cast it. */
.casting {
  position: sticky;
  bottom: max(0.75rem, var(--look-bars) - 2.75rem); /* This clears the nav on a phone. */
  display: flex;
  align-items: center;
  justify-content: space-between;
  gap: 1rem;
  padding-block: 0.75rem;
  box-shadow: 0 0.25rem 1.5rem rgb(0 0 0 / 18%);
}

.casting p { margin: 0 }
.casting button { flex: none }

@media print {
  .casting { position: static; box-shadow: none }
}
