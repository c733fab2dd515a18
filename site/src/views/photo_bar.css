.row { --gap: .6rem }
.picker[aria-pressed=true] { background: var(--primary); color: var(--primary-foreground) }
p { flex: 1 1 11rem; align-content: center; min-height: 2rem; margin: 0; color: var(--muted-foreground); font-size: .8rem; line-height: 1rem; font-variant-numeric: tabular-nums }
p svg { display: inline-block; width: 1rem; border-radius: 3px; outline: 1px solid #fff3; vertical-align: -.2rem }
b { color: var(--ink); font-weight: 500; word-spacing: .2rem }

@media (width < 600px) {
  p { order: 1; flex-basis: 100%; min-height: 1.25rem }
}
