.total { display: flex; flex-wrap: wrap; align-items: center; gap: .25rem .5rem }
.total strong { font-size: var(--total-size, 1em); white-space: nowrap }
.value { flex-basis: 100% }

/* A caveat wraps, so that it's never cut off. */
.badge { display: block; flex: 0 1 auto; width: auto; height: auto; white-space: normal }
