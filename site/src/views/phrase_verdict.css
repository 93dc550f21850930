.verdict {
  --tone: var(--muted-foreground);

  padding: 0.625rem 0.75rem;
  border-radius: 8px;
  background: color-mix(in srgb, var(--tone) 10%, transparent);
}

.perfect { --tone: var(--played) }
.flawed { --tone: var(--missed) }
.verdict p { margin: 0 }
.verdict [role="status"] { color: var(--tone); font-weight: 700 }
.misses { max-height: 6.5lh; margin: 0.25rem 0 0; padding: 0; overflow-y: auto; list-style: none }
.misses li { margin: 0 }
.verdict .advice { margin-top: 0.375rem }
