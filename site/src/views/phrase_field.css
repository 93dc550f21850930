.field { display: flex; align-items: center; gap: 0.25rem }
.field input { flex: 1; min-width: 0; font-size: 1rem; word-spacing: 0.25em }
.hint { min-height: 1.5rem; margin: 0.25rem 0; color: var(--muted-foreground) }
.problem { margin-right: 0.5rem; color: var(--missed) }
