nav { display: flex; flex-direction: column; gap: .55rem; padding: .75rem; background: var(--panel); border-right: 1px solid var(--border) }
button { display: grid; flex: none; gap: 0; width: 6.75rem; padding: 0; background: none; font-size: .78rem; line-height: 1.25; text-align: left }
small { color: var(--muted-foreground); font-size: .72rem }
.preview { width: 100%; margin-bottom: .3rem; border-radius: 5px; outline-offset: 1px }
button:hover .preview { outline: 2px solid #666 }
button[aria-pressed=true] .preview { outline: 2px solid var(--primary) }

@media (width < 1080px) {
  nav { grid-column: 1 / -1; flex-direction: row; overflow-x: auto; border-right: 0; border-bottom: 1px solid var(--border) }
  button { width: 5.75rem }
}
