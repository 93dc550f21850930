.tune {
  margin-top: 0;
  padding: 0.25rem 0.875rem 0.5rem;
  border: 1px solid var(--border);
  border-top: 0;
  border-radius: 0 0 14px 14px;
  background: var(--card);
}

h2 b { color: var(--primary-text) }

/* The words here change as teeth are filed. They have room for their longest form, so that the
   cards below don't move in the middle of a stroke. */
.tune header {
  display: grid;
  grid-template-columns: auto 1fr auto;
  align-items: center;
  margin-bottom: 0.25rem;
}

.reason { align-content: center; min-height: 2lh; line-height: 1.25 }

@media (width < 62rem) {
  .tune header { grid-template-columns: 1fr auto }
  .reason { grid-area: 2 / 1 / auto / -1; align-content: start }
}

@media (width < 34rem) {
  .tune header { grid-template-columns: 1fr }
  .reason { min-height: 3lh }
}

.position {
  display: flex;
  align-items: center;
  min-height: 2.25rem;
  font-variant-numeric: tabular-nums;
  white-space: nowrap;
}

.position span { margin-right: 0.25rem }

.strip {
  --step: calc(100% / var(--steps));
  --ground: 0px;

  position: relative;
  display: flex;
  column-gap: clamp(0px, 0.25vw - 1px, 2px);
  height: 4.5rem;
  border-bottom: 2px solid var(--foreground);
  cursor: pointer;
}

.compass { margin: 0.5rem 0 0 }
.compass b { color: var(--foreground) }
.beat { position: relative; flex: 1 }
.beat:hover { background: var(--grid-line) }
.again > :global(.pile) { opacity: 0.28 }
.repeat { box-shadow: -1.5px 0 var(--muted-foreground) }
.now { z-index: 1; border-radius: 2px 2px 0 0; outline: 2px solid var(--foreground) }

@media (forced-colors: active) { .again > :global(.pile) { opacity: 0.5 } }
