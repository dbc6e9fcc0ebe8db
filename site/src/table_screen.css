.workbench { display: grid; gap: 1.25rem; grid-template-columns: minmax(0, 1fr); align-items: start }
.lookup { --gap: .75rem }
.answer strong { font: 600 1.9rem/1.3 var(--font-heading) }

@media screen and (min-width: 70rem) {
  .workbench { grid-template-columns: minmax(0, 1fr) 20rem; grid-template-rows: auto 1fr }
  .sheet { grid-area: 1 / 1 / 3 / 2 }
}

@media print { .tools, .lookup { display: none } }
