.candidate { display: grid; gap: 1rem 2rem }
.candidate .stack { --gap: .6rem; align-content: start }
.effect { padding: 1rem; border-radius: var(--radius); background: var(--muted) }
.effect dl { display: grid; grid-template-columns: auto 1fr; gap: .3rem 1rem; align-items: baseline }
.effect dt, .effect dd { margin: 0 }

@media (min-width: 55rem) {
  .candidate { grid-template-columns: minmax(0, 1fr) 21rem }
  .effect { grid-area: 1 / 2 / 3 / 3 }
}
