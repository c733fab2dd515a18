/* A finger can't scroll the page by the graph, so that must never fill the window. */
.graph { display: block; width: 100%; max-width: 80svh; margin-inline: auto; color: var(--ink); cursor: crosshair; touch-action: none; user-select: none }
.paper { fill: var(--well); stroke: var(--border) }
.grid { fill: none; stroke: #fff2; stroke-width: .6 }
.arriving { fill: var(--ink); opacity: .2 }
text { fill: #ddd; font-size: 8px; letter-spacing: .04em }

polyline { fill: none; stroke: var(--ink); stroke-linejoin: round }
.curve { stroke-width: 1.8 }
.other-curve { stroke-width: 1; opacity: .55 }

.handle { fill: var(--well); stroke: var(--ink); stroke-width: 1.6; cursor: grab; outline: none }
.handle:hover, .handle.selected { fill: var(--ink) }
.handle:focus-visible { stroke: var(--primary); stroke-width: 3 }

.probe { fill: var(--ink); stroke: var(--ink); stroke-width: .6 }

/* Here the photo is pinned above it. */
@media (width < 760px) and (orientation: portrait) {
  .graph { max-width: calc(100svh - 100vw * 2 / 3) }
}
