.measurements { display: grid; grid-template-columns: repeat(3, minmax(0, 1fr)); gap: .75rem }
textarea { min-height: 6rem; max-height: 40vh }
.confirmation:empty { margin-block-start: calc(-1 * var(--gap, 1rem)) }
