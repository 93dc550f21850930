.cards {
  display: grid;
  grid-template-columns: repeat(4, minmax(0, 1fr));
  gap: 0.875rem;
  outline: none;
}

@media (width < 62rem) { .cards { grid-template-columns: repeat(2, minmax(0, 1fr)) } }
@media (width < 34rem) { .cards { grid-template-columns: minmax(0, 1fr) } }

.wheel {
  padding: 0.25rem 0.75rem 0.375rem;
  border: 1px solid var(--border);
  border-top: 4px solid var(--paint);
  border-radius: var(--radius);
  background: var(--card);
}

.wheel > header, .wheel > footer { display: flex; align-items: center; margin: 0.125rem -0.375rem }
.wheel h3 { margin: 0 auto 0 0.375rem; font-size: 1rem }
.tooth-count { min-width: 4rem; text-align: center; font-variant-numeric: tabular-nums }
.lock { margin-left: auto }
.locked .lock { background: var(--foreground); color: var(--background) }

.add {
  height: auto;
  min-height: 4rem;
  border: 2px dashed var(--border);
  background: none;
  box-shadow: none;
  color: var(--muted-foreground);
}

.add:hover { border-color: var(--primary); color: var(--primary-text) }

.shuffle { align-self: center; margin-left: auto }
