.axis { max-width: none; margin-block-end: -.6rem; text-align: center; font-size: .8rem; color: var(--muted-foreground) }
.volumes :global(td), .volumes :global(th) { padding: 2px; text-align: center }
.height { font-weight: 600 }
@media screen { .volumes { max-height: max(85vh, 38rem) } }

/* The columns share any spare room, and the grid's cursor only shows while it's in use. */
.volumes :global(th), .volumes :global(col) { width: auto !important }
.volumes:not(:focus-within) :global(td) { outline: none }
