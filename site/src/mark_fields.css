.marks label { display: flex; align-items: start; gap: 0.6rem }
.marks input { flex: none; margin-top: 0.25rem }
.marks label > span { display: grid; gap: 0.1rem; min-width: 0; overflow-wrap: anywhere }
.their-mark { color: var(--primary-text) }
