.workbench { display: grid; gap: 1.25rem; grid-template-columns: minmax(0, 1fr); align-items: start }
.lookup { --gap: .75rem }
.answer strong { font: 600 1.9rem/1.3 var(--font-heading) }

@media screen and (min-width: 70rem) {
  .workbench { grid-template-columns: minmax(0, 1fr) 20rem; grid-template-rows: auto 1fr }
  .sheet { grid-area: 1 / 1 / 3 / 2 }
}

@media print {
  .tools, .lookup, .on-screen { display: none }

  /* The bands get the sheet's whole width, in plain blocks, which every browser can break. */
  main { padding-inline: 0 }
  .workbench, .sheet { display: block }
}
