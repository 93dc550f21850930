.desk {
  display: grid;
  grid-template-columns: minmax(0, 1fr) 19rem;
  grid-template-rows: auto 1fr;
  gap: 1rem 1.25rem;
  padding: 0.875rem;
  border: 1px solid var(--border);
  border-radius: var(--radius);
  background: var(--card);
}

@media (width < 62rem) { .desk { grid-template-columns: minmax(0, 1fr) } }
@media (width >= 62rem) { .side { grid-row: span 2 } }
.side { display: flex; flex-direction: column; gap: 0.75rem }
