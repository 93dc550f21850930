.pile { position: absolute; inset: 0; display: flex; flex-direction: column-reverse }
i { flex: none; height: calc(100% * var(--height) / var(--steps)); background: var(--paint) }
