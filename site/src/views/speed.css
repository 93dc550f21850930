label { display: flex; align-items: center; gap: 0.5rem }
input { width: 7rem; min-width: 0; touch-action: pan-y pinch-zoom }
@media (width < 62rem) { input { width: clamp(4rem, 22vw, 7rem) } }
