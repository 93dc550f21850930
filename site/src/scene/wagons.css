.frame, .mast { fill: none; stroke: var(--steel); stroke-width: 4 }
.mast { stroke: var(--timber); stroke-width: 8 }
.coupling { stroke: var(--iron); stroke-width: 5 }
.deck { fill: color-mix(in srgb, var(--paint) 78%, black) }
.lining { stroke: var(--cream); stroke-width: 1.5; opacity: 0.7 }
.tire { fill: var(--livery); stroke: var(--iron); stroke-width: 4 }
.spokes { stroke: var(--cream); stroke-width: 2 }
.pin { fill: var(--brass); stroke: var(--dark-brass); stroke-width: 1.5 }

.rim { fill: var(--paint); stroke: color-mix(in srgb, var(--paint) 55%, black); stroke-width: 2.5 }
.seam { stroke: #0003; stroke-width: 1.25 }
.numeral { fill: var(--on-paint); font-size: 15px }
.crowded:not(.playing) { font-size: 12px }
.numeral circle { fill: none }
.playing circle { fill: var(--cream) }
.playing text { fill: #2b2118 }
.lock-plate { fill: var(--iron) }
.padlock { fill: var(--cream) }
.shackle { fill: none; stroke: var(--cream); stroke-width: 2 }

.rod { stroke: light-dark(#44454f, #cdd2de); stroke-width: 4 }
.beam { stroke: light-dark(#b98248, #c79358); stroke-width: 8 }
.lever { stroke: var(--livery); stroke-width: 10 }
.collar { fill: var(--steel) }
.roller { fill: var(--cream); stroke: var(--iron); stroke-width: 2.5 }
