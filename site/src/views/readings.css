.readings { container-type: inline-size; display: grid; min-height: 4.15rem; font-size: .7rem; line-height: .875rem; outline: none }
p { display: grid; place-content: center; margin: 0; padding: .4rem; border: 1px dashed var(--border); border-radius: 8px; color: var(--muted-foreground); font-size: .75rem; line-height: 1rem; text-align: center }

/* They go one, three or six to a row. */
ol { display: grid; grid-template-columns: repeat(var(--across, 1), minmax(0, 1fr)); gap: .25rem; align-content: start; margin: 0; padding: 0; list-style: none }
@container (width >= 17rem) { ol { --across: 3 } }
@container (width >= 34rem) { ol { --across: 6 } }

li { position: relative; display: grid; height: 4.15rem; margin: 0; padding: .25rem .35rem; border-radius: 8px; background: var(--panel) }
strong { font-size: .78rem; line-height: 1.1rem }
button { position: absolute; top: 0; right: 0; width: 1.5rem; height: 1.5rem; min-width: 0; min-height: 0; padding: 0; color: var(--muted-foreground) }
.levels { display: grid; grid-template-columns: .8em repeat(3, minmax(0, 2.4em)); color: var(--muted-foreground); font-variant-numeric: tabular-nums }
.levels :global(b) { text-align: right }
.levels :global(.ink-red) { grid-column: 2 }
small { color: var(--muted-foreground); font-size: inherit }
.is-tinted small { color: var(--primary-text) }
