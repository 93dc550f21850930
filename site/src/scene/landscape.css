/* A device in dark mode gets the same valley by night. */
.zenith { stop-color: light-dark(#8ec8ea, #141a38) }
.horizon { stop-color: light-dark(#f4f1df, #4b4673) }
.stars { fill: light-dark(transparent, #fffc) }
.sun { fill: light-dark(#fff6cf, #f1efdd) }
.halo { fill: light-dark(#fff6cf55, #f1efdd14) }
.cloud { fill: light-dark(#fffb, #ffffff14) }

.rock { fill: light-dark(#b4c7dd, #3d4269) }
.snow { fill: light-dark(#fbfdff, #8d94bd) }
.shade { fill: light-dark(#4f6fa024, #0a0d2a38) }
.hills { fill: light-dark(#a9ccc0, #2e4157) }
.far-meadow { fill: light-dark(#a9cf8e, #2b4a48) }
.fir { fill: light-dark(#6fa588, #1e373b) }
.wall { fill: light-dark(#c49a6c, #54423b) }
.roof { fill: none; stroke: light-dark(#8c5a45, #2c2428); stroke-width: 7 }
.panes { fill: light-dark(#fff6df, #ffd777) }

.meadow { fill: light-dark(#7db55f, #27463a) }
.ballast { fill: light-dark(#c9bda5, #4d4c58) }
.flower { fill: light-dark(#fffbe8, #8fa39a) }
.gentian { fill: light-dark(#4a68c4, #5566a0) }
.rack, .sleepers { stroke-linecap: butt }
.rack { stroke: var(--steel); stroke-width: 9; stroke-dasharray: 7 7 }
.rail { stroke: var(--iron); stroke-width: 6 }
.sleepers { stroke: var(--timber); stroke-width: 8; stroke-dasharray: 20 22 }
