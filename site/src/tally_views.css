.tally { width: 100% }
td, th { padding: .5rem .4rem; white-space: normal }
.number { text-align: end }
.figure { display: inline-flex; flex-wrap: wrap; align-items: center; gap: .15rem .5rem; white-space: nowrap }

/* On a phone the labels go under their figure. With room, that's kept apart from the count. */
.each { width: 6rem }
@media (min-width: 36rem) { .each { width: auto; padding-inline-start: 2.5rem } }

@media print {
  tr { break-inside: avoid }
  .parts { grid-template-columns: repeat(4, minmax(0, 1fr)); gap: 1rem }
  .parts dt + dd { font-size: 1.2rem }
}
