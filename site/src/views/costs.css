.costs { container-type: inline-size; display: flex; flex-wrap: wrap; gap: .5rem }

/* These match the inks in rgba.stet. */
#cost-shadows { --swatch: rgb(45 110 255) }
#cost-highlights { --swatch: rgb(255 50 50) }
#cost-banding { --swatch: rgb(70 255 150) }
#cost-crushed_detail { --swatch: var(--crushed) }

label { flex: 1 1 11rem; display: grid; grid-template-columns: 1fr auto; gap: 0; align-items: center; align-content: start; min-width: 0; margin: 0; padding: .5rem .7rem; border-radius: 8px; background: var(--panel); font-size: .85rem; cursor: pointer }
input { grid-area: 1 / 2; margin: 0 }
.title { grid-area: 1 / 1 }
.title::before { content: ""; display: inline-block; width: .65rem; height: .65rem; margin-right: .45rem; border-radius: 2px; background: var(--swatch) }
.figure, small { grid-column: 1 / -1; color: var(--muted-foreground); font-size: .75rem; font-weight: normal }
.figure { font-variant-numeric: tabular-nums; white-space: nowrap }
b { margin-right: .2rem; color: var(--foreground); font-size: 1.3rem; line-height: 1.4 }
.is-quiet b { color: inherit }

/* If all four don't fit in a row, they go two by two, and not three and one. */
@container (width < 45.5rem) {
  label { flex-basis: max(11rem, 40%) }
}
