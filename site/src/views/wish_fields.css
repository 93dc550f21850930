.wishes { display: grid; gap: 0.375rem; padding-top: 0.625rem; border-top: 1px solid var(--border) }
.wish { display: flex; align-items: end; gap: 0.375rem }
.wish label { flex: 1; gap: 0.125rem; min-width: 0; margin: 0 }

/* Leaving the field for Fit the wheels can change these words, and the button mustn't move. */
#length-hint { margin: 0; font-size: 0.8125rem }
.refusal { color: var(--missed) }
