svg { width: 100%; max-width: 26rem }
text { font-size: 10px; fill: var(--muted-foreground) }
.rule { stroke: var(--border) }
.segment, .dot { color: var(--measured); stroke: currentColor; stroke-width: 1.5; fill: currentColor }
.estimated { color: var(--estimated); fill: var(--card) }
.segment.estimated { stroke-dasharray: 3 3 }
.suspicious { color: var(--suspicious) }
.ring { fill: none; stroke: var(--foreground) }
figcaption { font-size: .8rem; color: var(--muted-foreground) }
