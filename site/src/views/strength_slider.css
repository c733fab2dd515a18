.strength { display: flex; align-items: center; gap: .6rem; margin-block: -.3rem; font-size: .8rem }
label { margin: 0; color: var(--muted-foreground); font-size: inherit }
input { flex: 1; min-width: 0; min-height: 0; height: 1.5rem; margin: 0 }
b { width: 3em; font-variant-numeric: tabular-nums; text-align: right }

@media (pointer: coarse) and (width < 760px) {
  input { height: 2.5rem }
}
