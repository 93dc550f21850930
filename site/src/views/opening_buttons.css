.openings { display: grid; grid-template-columns: repeat(auto-fit, minmax(8rem, 1fr)); gap: 0.375rem }
.openings [aria-pressed="true"] { background: var(--foreground); color: var(--background) }
