.printout { --heights: 2.6rem }
@media screen { .printout { display: none } }

/* A column is as wide in a band that isn't full. */
table {
  table-layout: fixed;
  width: calc(var(--heights) + (100% - var(--heights)) * var(--columns) / var(--room));
  margin-block-end: 1.5rem;
}
.heights { width: var(--heights) }
thead, tr { break-inside: avoid }
thead { break-after: avoid }
th, td { padding: 1px; text-align: center; font-size: .8rem; white-space: nowrap }
th { color: var(--foreground) }
.axis { border: 0; text-align: start; white-space: normal; font-weight: 400; color: var(--muted-foreground) }
