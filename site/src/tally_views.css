.figure { display: inline-flex; flex-wrap: wrap; align-items: center; gap: .15rem .5rem; white-space: nowrap }

/* A long list's columns are otherwise fixed, which cuts off figures and labels. */
.tally :global(table) { table-layout: auto !important; min-width: 0 !important }
.tally :global(th), .tally :global(col) { width: auto !important }
.tally :global(td), .tally :global(th) { min-width: 0; padding: .4rem; white-space: normal }

@media (min-width: 36rem) {
  /* So that a count doesn't run into the figure beside it. */
  .tally :global(td:nth-child(3)), .tally :global(th:nth-child(3)) { padding-inline-start: 2.5rem }
}

@media print {
  .parts { grid-template-columns: repeat(4, minmax(0, 1fr)); gap: 1rem }
  .parts dt + dd { font-size: 1.2rem }
}
