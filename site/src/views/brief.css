.brief { display: flex; align-items: center; gap: .4rem 1.5rem; min-height: 3.5rem }
p { flex: 1; margin: 0; color: #c4c4c4; font-size: .9rem; line-height: 1.4 }
strong { color: var(--foreground) }
.goal { display: grid; gap: .35rem; width: 8rem }
label { gap: .2rem; margin: 0; font-size: .8rem; font-variant-numeric: tabular-nums }
progress { width: 100%; height: .35rem }
button { display: flex; align-items: center; justify-content: start; gap: .35rem; font-size: .8rem }

@media (width < 760px) {
  .brief { flex-direction: column; align-items: stretch }
  .goal { grid-template-columns: 1fr auto; gap: 1rem; width: auto }
}
