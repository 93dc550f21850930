.controls {
  position: sticky;
  top: 0;
  z-index: 5;
  display: grid;
  grid-template-columns: 1fr auto 1fr;
  align-items: center;
  gap: 0.625rem 1rem;
  padding: 0.625rem 0.875rem;
  border: 1px solid var(--border);
  border-top: 0;
  background: var(--card);
}

.driving, .settings, label { display: flex; align-items: center; gap: 0.5rem }
.driving { gap: 0.25rem }
.divider { height: 1.25rem; margin: 0 0.25rem; border-left: 1px solid var(--border) }
.go { min-width: 6.5rem; margin-right: 0.375rem; font-size: 1rem }
.settings { justify-content: end; gap: 0.25rem 1rem; white-space: nowrap }
select { width: auto }

.sum { margin: 0; font-size: 1.125rem; font-variant-numeric: tabular-nums; white-space: nowrap }

.sum b {
  display: inline-block;
  width: 1.875rem;
  border-radius: 1rem;
  background: var(--paint);
  color: var(--on-paint);
  line-height: 1.875rem;
  text-align: center;
}

.sum .total { --paint: var(--foreground); --on-paint: var(--background); width: 2.375rem }
.sum strong { display: inline-block; width: 1.75rem }

/* Here the settings need a second row. */
@media (width < 80rem) {
  .settings { display: grid; grid-template-columns: auto max-content }
  .hold { grid-column: span 2; justify-self: end }
}

/* In a narrow window the parts are stacked, and only the buttons stay in view. */
@media (width < 62rem) {
  .controls { display: contents }

  .controls > * {
    justify-content: center;
    padding: 0.5rem;
    border-inline: 1px solid var(--border);
    background: var(--card);
    text-align: center;
  }

  .driving { position: sticky; top: 0; z-index: 5; gap: 0 }
  .driving, .settings { border-bottom: 1px solid var(--border) }
  .sum { padding-bottom: 0 }
  .hold { justify-self: center; min-height: 2rem }
}
