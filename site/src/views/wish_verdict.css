.wish-verdict { display: flex; flex-wrap: wrap; align-content: start; gap: 0.5rem 2rem }
p { --tone: var(--missed); display: flex; gap: 0.375rem; margin: 0 }
.met { --tone: var(--played) }
b { display: block; color: var(--tone) }
p > :global(svg) { flex: none; height: 1lh; color: var(--tone) }
