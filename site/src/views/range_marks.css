.band {
  position: absolute;
  inset-inline: 0;
  bottom: calc(var(--ground) + (var(--lowest) - 0.5) * var(--step));
  height: calc((var(--highest) - var(--lowest) + 1) * var(--step));
  border-block: 1.5px dashed var(--foreground);
  background: color-mix(in srgb, var(--foreground) 7%, transparent);
  pointer-events: none;
}

span.stray {
  position: absolute;
  bottom: calc(var(--ground) + var(--note) * var(--step));
  left: 50%;
  width: clamp(5px, 90%, 0.625rem);
  height: 0.4375rem;
  background: var(--foreground);
  clip-path: polygon(50% 0, 100% 100%, 0 100%);
  translate: -50% 0;
}

span.below { clip-path: polygon(0 0, 100% 0, 50% 100%); translate: -50% 100% }

@media (forced-colors: active) { span.stray { background: CanvasText } }
