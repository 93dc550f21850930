.roll {
  --row: calc(20rem / var(--rows));

  display: grid;
  grid-template-columns: 2rem minmax(36rem, 1fr);
  overflow-x: auto;
  padding-top: 0.375rem;
  color: var(--muted-foreground);
  font-size: 0.6875rem;
  user-select: none;
}

.names { position: sticky; left: 0; z-index: 2; display: grid; background: var(--card) }
.names span { height: var(--row); padding-right: 0.375rem; line-height: var(--row); text-align: right }
.root { color: var(--foreground); font-weight: 700 }
.numbers { display: flex; grid-column: 2; padding-top: 0.125rem }
.numbers span { flex: 1; text-align: center }

.grid {
  --step: var(--row);
  --ground: calc(1.5 * var(--row));

  position: relative;
  display: flex;
  background:
    linear-gradient(var(--grid-line) 0 0) bottom / 100% var(--row) no-repeat,
    linear-gradient(transparent calc(50% - 0.5px), var(--grid-line) 0 calc(50% + 0.5px), transparent 0)
      top / 100% var(--row);
  cursor: crosshair;
}

.column { position: relative; flex: 1 }
.column:nth-child(4n + 1) { box-shadow: inset 1px 0 var(--border) }
.column:hover { background: var(--grid-line) }
.column.now { background: color-mix(in srgb, var(--foreground) 11%, transparent) }

.column > * {
  position: absolute;
  bottom: calc((var(--note, 0) + 1.5) * var(--row));
  left: 50%;
  translate: -50% 50%;
  transition: bottom 150ms;
}

.footing { --steps: 1; width: 64%; height: var(--row); opacity: 0.4; translate: -50% 0 }
.played { width: 64%; height: 3px; border-radius: 2px; background: var(--foreground) }
.free { --note: -1; width: 4px; height: 4px; border-radius: 50%; background: currentColor }
.gap { height: calc(var(--size) * var(--row)); border-left: 2px dashed var(--missed); translate: -50% 0 }

.target {
  z-index: 1;
  display: grid;
  place-items: center;
  width: 1.25rem;
  height: 1.25rem;
  border-radius: 50%;
  background: var(--played);
  box-shadow: 0 0 0 2px var(--card);
  color: var(--card);
}

.target.missed { border-radius: 4px; background: var(--missed) }
.target :global(svg) { width: 0.875rem; height: 0.875rem; stroke-width: 3.5 }

@media (forced-colors: active) {
  .played, .free { background: CanvasText }
  .footing { opacity: 0.5 }
}
