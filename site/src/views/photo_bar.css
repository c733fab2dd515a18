.row { --gap: .6rem }
.pickers { display: flex; flex-wrap: wrap; gap: .25rem }
.picker { flex: auto; gap: .3rem; padding-inline: .45rem; font-size: .8rem }
.picker[aria-pressed=true] { background: var(--primary); color: var(--primary-foreground) }

/* It has room for the longest instructions, so that they don't move what's below. */
p { flex: 1 1 13rem; align-content: center; min-height: 3rem; margin: 0; color: var(--muted-foreground); font-size: .8rem; line-height: 1rem; font-variant-numeric: tabular-nums }
p svg { display: inline-block; width: 1rem; border-radius: 3px; outline: 1px solid #fff3; vertical-align: -.2rem }
b { color: var(--ink); font-weight: 500; word-spacing: .2rem }

@media (width < 600px) {
  .pickers { flex-basis: 100% }
  p { flex-basis: 8rem; min-height: 4rem }
}
