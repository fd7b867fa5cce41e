.budget-header { display: flex; flex-wrap: wrap; justify-content: space-between; gap: 0.75rem 2rem }
.budget-header > .row { flex-wrap: nowrap }
.budget-header .steps { flex: 0 1 26rem }

.steps { display: flex; gap: 0.35rem; margin: 0; padding: 0; list-style: none }

.steps li {
  flex: 1 1 0;
  min-width: max-content;
  padding-top: 0.35rem;
  border-top: 4px solid var(--border);
  color: var(--muted-foreground);
  font-size: 0.85rem;
}

.steps .done { border-color: color-mix(in oklab, var(--primary) 40%, var(--background)) }
.steps [aria-current] { border-color: var(--primary); color: var(--primary-text); font-weight: 600 }

.sections { display: flex; gap: clamp(1rem, 4vw, 2rem); overflow-x: auto; box-shadow: inset 0 -1px var(--border) }

.sections a {
  padding-block: 0.6rem;
  border-bottom: 3px solid transparent;
  color: var(--muted-foreground);
  font-weight: 600;
  text-decoration: none;
  white-space: nowrap;
}

.sections .badge { margin-block: -0.25rem }
.sections a:hover { color: var(--foreground) }
.sections [aria-current] { border-color: var(--primary); color: var(--foreground) }
