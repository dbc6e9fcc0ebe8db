.facts { display: grid; grid-template-columns: repeat(auto-fit, minmax(7.5rem, 1fr)); gap: .75rem }
.facts dt { font-size: .8rem; font-weight: 400; color: var(--muted-foreground) }
.facts dd { margin: 0; font-size: 1.1rem; font-weight: 600 }
.facts dd.was { font-size: .8rem; font-weight: 400; color: var(--estimated) }
.note, .last-review { overflow-wrap: anywhere }
