.tile {
  position: relative;
  display: grid;
  place-content: center;
  gap: 0;
  width: 100%;
  height: 3.1rem;
  padding: .3rem 0 0;
  border-radius: 5px;
  text-align: center;
  line-height: 1.2;
  font-variant-numeric: tabular-nums;
}
.tile small { font-size: .68rem; color: inherit; opacity: .85 }
.tile:hover { outline: 1px solid var(--foreground) }
.tile[aria-pressed=true] { outline: 2px solid var(--foreground) }

.measured { background: var(--measured-fill); color: var(--measured) }
.estimated { background: var(--estimated-fill); color: var(--estimated); border: 1px dashed var(--estimated-edge) }
.estimated b { font-weight: 400; font-style: italic }
.suspicious { background: var(--suspicious-fill); color: var(--suspicious); border-color: currentColor }
.flag { width: .7rem; height: .7rem; fill: currentColor }
.tile .flag { position: absolute; inset-block-start: 2px; inset-inline-end: 1px; width: .55rem; height: .55rem }
.wanted { width: 6px; height: 6px; border-radius: 50%; background: var(--wanted) }
.tile:not(.blank) .wanted { position: absolute; inset-block-start: 3px; inset-inline-start: 3px; width: 5px; height: 5px }
.blank:has(.wanted), .swatch:has(.wanted) { background: var(--wanted-fill) }

.legend { display: grid; grid-template-columns: repeat(auto-fit, minmax(10rem, 1fr)); gap: 1rem; margin-block-start: -1.25rem; padding: 0 }
.legend li { display: flex; gap: .5rem; margin: 0; font-size: .8rem; color: var(--muted-foreground) }
.legend b { display: block; font-size: .9rem; color: var(--foreground) }
.swatch { flex: none; display: grid; place-content: center; width: 1.4rem; height: 1.4rem; border-radius: 5px }

@media screen { .flag-word { display: none } }

@media print {
  .tile, .swatch { print-color-adjust: exact }
  .tile { height: 3.4rem; padding-block-start: .45rem }
  .tile b { font-size: .8rem }
  .tile small { opacity: 1 }
  .tile .flag-word { font-size: .62rem }
  .legend { margin-block-start: 0; break-inside: avoid }
}
