.teeth {
  display: flex;
  height: 8rem;
  background: linear-gradient(var(--grid-line) 1px, transparent 1px) 0 0 / 100% 12.5%;
  cursor: ns-resize;
  user-select: none;
}

.fixed { cursor: not-allowed }
.tooth { display: flex; flex: 1; align-items: end; min-width: 0; padding: 0 1.5px; border-radius: 4px }
.tooth:hover { background: color-mix(in srgb, var(--paint) 10%, transparent) }

.tooth span {
  flex: 1;
  border-radius: 5px 5px 1px 1px;
  background: var(--paint);
  color: var(--on-paint);
  font: 700 0.8125rem / 1rem var(--font-sans);
  text-align: center;
  transition: height 80ms;
}

.fixed span {
  background-image: repeating-linear-gradient(135deg, transparent 0 5px, #0002 5px 10px);
}

/* The tooth that's under the lever. */
.tooth.current { background: color-mix(in srgb, var(--paint) 22%, transparent) }
.current span { box-shadow: inset 0 0 0 2px var(--foreground) }

@media (forced-colors: active) {
  .tooth span { forced-color-adjust: none; background: CanvasText; color: Canvas }
  .current span { background: Highlight; color: HighlightText; box-shadow: none }
}
