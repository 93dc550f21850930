.desk {
  display: grid;
  grid-template-columns: minmax(0, 1fr) 19rem;
  grid-template-rows: auto 1fr;
  gap: 1rem 1.25rem;
  padding: 0.875rem;
  border: 1px solid var(--border);
  border-radius: var(--radius);
  background: var(--card);
}

@media (width < 62rem) { .desk { grid-template-columns: minmax(0, 1fr) } }
@media (width >= 62rem) { .side { grid-row: span 2 } }

.field { display: flex; align-items: center; gap: 0.25rem }
.field input { flex: 1; min-width: 0; font-size: 1rem; word-spacing: 0.25em }
.hint { min-height: 1.5rem; margin: 0.25rem 0; color: var(--muted-foreground) }
.problem { margin-right: 0.5rem; color: var(--missed) }
.side { display: flex; flex-direction: column; gap: 0.75rem }

.verdict {
  --tone: var(--muted-foreground);

  padding: 0.625rem 0.75rem;
  border-radius: 8px;
  background: color-mix(in srgb, var(--tone) 10%, transparent);
}

.perfect { --tone: var(--played) }
.flawed { --tone: var(--missed) }
.verdict p { margin: 0 }
.verdict [role="status"] { color: var(--tone); font-weight: 700 }
.misses { max-height: 6.5lh; margin: 0.25rem 0 0; padding: 0; overflow-y: auto; list-style: none }
.misses li { margin: 0 }
.verdict .advice { margin-top: 0.375rem }
.fit { font-size: 1rem }

/* Above the buttons, it's in view when they are. Its room is kept, so that they don't move. */
.nothing-new {
  min-height: 2lh;
  margin: -0.625rem 0;
  align-content: center;
  color: var(--missed);
  font-size: 0.8125rem;
  line-height: 1.2;
}

.openings { display: grid; grid-template-columns: repeat(auto-fit, minmax(8rem, 1fr)); gap: 0.375rem }
.openings [aria-pressed="true"] { background: var(--foreground); color: var(--background) }
