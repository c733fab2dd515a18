.sheet-body { display: flex; flex-direction: column; gap: .75rem; height: calc(100dvh - 3.5rem) }
h2, p, header { margin: 0 }
.levels { min-height: 10rem; max-height: 100dvh }
.levels :global(td) { color: var(--ink, inherit) }

/* The columns' own widths only set how narrow the table can get. Beyond that they share the room. */
.levels :global(col), .levels :global(th) { width: 25% !important }
