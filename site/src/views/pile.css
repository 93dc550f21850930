.pile { position: absolute; inset: 0; display: flex; flex-direction: column-reverse }
i { flex: none; height: calc(100% * var(--height) / var(--steps)); background: var(--paint) }

/* A shade between the two, so that an arrowhead or a played note still shows on top of it. */
@media (forced-colors: active) {
  i { forced-color-adjust: none; background: color-mix(in srgb, CanvasText 55%, Canvas) }
}
