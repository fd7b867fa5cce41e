.discussion { max-width: 46rem; margin: 0; padding: 0; border: 0 }

summary {
  justify-content: start;
  gap: 0.5rem;
  width: fit-content;
  padding-block: 0.25rem;
  color: var(--primary-text);
  font-size: 0.95rem;
}

blockquote { margin: 0.5rem 0; padding-inline-start: 0.9rem; border-inline-start: 3px solid var(--border); color: inherit }
blockquote p { margin: 0 }
blockquote button { margin-inline-start: 0.75rem; font-size: 0.9rem }
form { gap: 0.5rem; max-width: none; margin-top: 0.5rem }
