header { display: flex; flex-wrap: wrap; justify-content: space-between; align-items: center; gap: .4rem; padding: .5rem 1rem; border-bottom: 1px solid var(--border) }
h1 { display: flex; align-items: center; gap: .5rem; margin: 0; font-size: 1.05rem }
h1 :global(svg) { color: var(--primary-text) }
.row { --gap: .3rem }

@media (width < 560px) {
  .row { flex-basis: 100% }
}
