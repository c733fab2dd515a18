.row { --gap: .6rem; container-type: inline-size }
.pickers { display: flex; flex-wrap: wrap; gap: .25rem }
.picker { flex: auto; gap: .3rem; padding-inline: .45rem; font-size: .8rem }
.picker[aria-pressed=true] { background: var(--primary); color: var(--primary-foreground) }

/* It has room for the longest instructions, so that they don't move what's below. */
p { flex: 1 1 13rem; align-content: center; min-height: 3rem; margin: 0; color: var(--muted-foreground); font-size: .8rem; line-height: 1rem; font-variant-numeric: tabular-nums }
p span { white-space: nowrap }
p svg { display: inline-block; width: 1rem; border-radius: 3px; outline: 1px solid #fff3; vertical-align: -.2rem }
p :global(b) { word-spacing: .2rem }

@container (30.5rem <= width < 45rem) {
  p { order: 1; flex-basis: 100%; min-height: 2rem }
}

@container (width < 30.5rem) {
  .pickers { flex-basis: 100% }
  p { flex-basis: 10rem; min-height: 4rem }
}

/* The narrowest phones have room for the three pickers in a row only without their icons. */
@container (width < 20.5rem) {
  .picker :global(svg) { display: none }
  p { flex-basis: 7rem; min-height: 6rem }
}
