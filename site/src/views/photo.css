.photo { container-type: inline-size; border-radius: 6px }
.layers { position: relative; width: 100cqw; aspect-ratio: 3 / 2 }
.layers :global(canvas) { position: absolute; inset: 0; width: 100%; height: 100%; pointer-events: none }

.picking, .picking button { cursor: crosshair }
.suggestion { position: absolute; width: 1.5rem; height: 1.5rem; min-height: 0; margin: -.75rem; padding: 0; border: 2px solid white; border-radius: 50%; background: none; box-shadow: 0 0 0 2px #0009 }
