.histograms { display: grid; gap: .3rem; color: var(--muted-foreground); font-size: .75rem }
figure, p { margin: 0 }
figcaption { display: flex; gap: .5rem; margin-bottom: .1rem; font-variant-numeric: tabular-nums; white-space: nowrap }
strong { color: var(--ink) }

svg { display: block; width: 100%; height: clamp(2.6rem, 5.75dvh, 5rem); border-radius: 4px; background: var(--well) }
path { fill: currentColor }
.before { color: #484848 }
.after { color: var(--ink); opacity: .85 }
.crushed { color: var(--crushed) }
.skipped { color: #c9a6ff }
