.curve-panel, .editor { display: grid; gap: .35rem; align-content: start }
.editor { padding: 0; margin: 0 }
.curve-panel :global([role=tab]) { flex: 1; justify-content: center }

/* A tab's dot is filled once its curve has been changed. */
.dot { width: .6rem; height: .6rem; border: 1.5px solid var(--ink); border-radius: 50% }
.dot.bent { background: var(--ink) }

.point-controls { display: flex; align-items: center; gap: .15rem }
label { display: flex; align-items: center; gap: .4rem; margin-right: .5rem; color: var(--muted-foreground); font-size: .8rem }
input { width: 3.1rem; min-height: 0; height: 1.9rem; padding: 0; text-align: center; font-variant-numeric: tabular-nums }

.presets { display: flex; flex-wrap: wrap; gap: .2rem }
.presets button { flex: auto; min-height: 1.6rem; padding: 0 .25rem; font-size: .75rem }
