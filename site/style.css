@import "stet/look";

/* The page is always a neutral dark gray, since a tinted surround would hide a color cast. */
@palette { color: #f2b84b; gray: neutral }

:root { --well: #0b0b0b; --panel: #1c1c1c; --crushed: rgb(255 178 87) }

.ink-master { --ink: #f0f0f0 }
.ink-red { --ink: #ff6f66 }
.ink-green { --ink: #58d47e }
.ink-blue { --ink: #6aa9ff }

.app { display: grid; grid-template: auto 1fr / minmax(0, 1fr); min-height: 100dvh }
main { display: grid; grid-template-columns: auto minmax(0, 1fr) clamp(23rem, 46dvh, 30rem) }
.stage, .tools { display: grid; grid-template-columns: minmax(0, 1fr); gap: .6rem; align-content: start; padding: .75rem 1rem }
.tools { padding-top: .25rem; background: var(--panel); border-left: 1px solid var(--border) }

/* The photo is as large as it can be while all that's under it stays in the window. The stage may be wider, to fit the costs in one row. */
.stage { --photo-width: max(40rem, (100dvh - 17rem) * 1.5 - 2rem); width: 100%; max-width: max(49rem, var(--photo-width) + 2rem); margin-inline: auto }

@media (width >= 760px) {
  .stage > .frame { width: 100%; max-width: var(--photo-width); margin-inline: auto }
}

/* A wide window has no height to spare, so the readings go beside the photo. */
@media (width >= 1200px) and (aspect-ratio >= 3 / 2) {
  .stage { grid-template-columns: minmax(0, var(--photo-width)) minmax(5.6rem, 1fr); gap: .5rem; max-width: calc(var(--photo-width) + 10rem); padding-inline: .75rem }
  .stage > * { grid-column: 1 / -1 }
  .stage > .frame { grid-area: 2 / 1 }
  .stage > .readings { grid-area: 2 / 2 }
}

@media (width < 1080px) {
  main { grid-template: auto 1fr / minmax(0, 1fr) 23rem }
}

/* On a phone everything is in one column, and the photo stays in sight above the curve. */
@media (width < 760px) {
  main { display: flex; flex-direction: column; gap: .6rem; padding-bottom: 1.5rem }
  .stage, .tools { display: contents }
  .stage > *, .tools > * { margin-inline: .75rem }
  .costs { order: 1 }
}
