.iron { fill: var(--iron) }
.brass { fill: var(--brass); stroke: var(--dark-brass); stroke-width: 1.5 }
.boiler { fill: light-dark(#24604f, #2a6e5b) }
.shine { stroke: #fff3; stroke-width: 6 }
.bands { stroke: var(--brass); stroke-width: 4; stroke-linecap: butt }
.lamp { fill: #ffe9a3; stroke: var(--iron); stroke-width: 3 }
.lamplight { stop-color: light-dark(transparent, #ffe9a366) }
.coupling-rod { stroke: #d8dbe2; stroke-width: 6 }

.cab { fill: var(--livery) }
.window { fill: #ffe9b8; stroke: var(--brass); stroke-width: 2.5 }
.fur { fill: #96653c }
.muzzle { fill: #dcb98c }
.cap { fill: #2f4a86 }
.plate { fill: var(--iron); stroke: var(--brass); stroke-width: 2 }
.number { fill: var(--brass); font-size: 21px }

.glass { fill: light-dark(#fffc, #fff4); stroke: var(--dark-brass); stroke-width: 3 }
.share { fill: var(--paint) }
.piston-rod { stroke: light-dark(#44454f, #cdd2de); stroke-width: 4 }
.puff { fill: light-dark(#fff, #e6e8f2) }
.puff text { fill: #33323d; font-size: 20px }
