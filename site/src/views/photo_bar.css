.row { --gap: .6rem }
.picker[aria-pressed=true] { background: var(--primary); color: var(--primary-foreground) }
p { flex: 1 1 11rem; align-content: center; min-height: 2rem; margin: 0; color: var(--muted-foreground); font-size: .8rem; line-height: 1rem; font-variant-numeric: tabular-nums }
