.total { display: inline-flex; flex-wrap: wrap; align-items: center; gap: .25rem .5rem }
.total strong { font-size: var(--total-size, 1em); white-space: nowrap }
.badge { white-space: normal }
