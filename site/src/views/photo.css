.photo { container-type: inline-size; border-radius: 6px }
.layers { position: relative; width: 100cqw; aspect-ratio: 3 / 2 }
.layers :global(canvas) { position: absolute; inset: 0; width: 100%; height: 100%; pointer-events: none }
