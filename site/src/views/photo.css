.photo { container-type: inline-size; border-radius: 6px }
.layers { position: relative; width: 100cqw; aspect-ratio: 3 / 2 }
.layers :global(canvas) { position: absolute; inset: 0; width: 100cqw; max-width: none; height: 100%; pointer-events: none }

.picking { cursor: crosshair }

/* A click goes through the ring, to the pixel that's under it. */
.suggestion { position: absolute; width: 1.5rem; height: 1.5rem; min-height: 0; margin: -.75rem; padding: 0; border: 2px solid white; border-radius: 50%; background: none; box-shadow: 0 0 0 2px #0009; pointer-events: none }

.marker { position: absolute; width: 10px; height: 10px; margin: -5px; border: 1px solid white; border-radius: 50%; box-shadow: 0 0 0 1px #000b, inset 0 0 0 1px #000b; pointer-events: none; user-select: none }
.marker span { position: absolute; top: 100%; left: 100%; padding: 0 .25rem; border-radius: 3px; background: #000b; color: white; font-size: .65rem; line-height: .9rem; white-space: nowrap }
.at-right span { left: auto; right: 100% }
.at-bottom span { top: auto; bottom: 100% }

.frame { position: relative }
.before { position: absolute; inset: 0; overflow: hidden; box-shadow: 1px 0 white }
.splitter { position: absolute; top: .5rem; left: 50%; translate: -50%; display: flex; padding: .2rem .8rem; border-radius: 1rem; background: #000b }
.splitter input { width: 9rem }

/* Each word is beside the line, in a box that's as wide as its part, and goes if it wouldn't fit. */
.parts { position: absolute; inset: 3rem 0 auto; display: flex; pointer-events: none; user-select: none }
.parts div { container-type: inline-size; display: flex; overflow: hidden }
.parts div:first-child { justify-content: end }
.parts span { margin-inline: .35rem; padding: .1rem .4rem; border-radius: 3px; background: #000b; color: white; font-size: .75rem }
@container (width < 4.25rem) { .parts span { display: none } }

@media (width < 760px) and (orientation: portrait) {
  .frame { position: sticky; top: 0; z-index: 2 }
}
