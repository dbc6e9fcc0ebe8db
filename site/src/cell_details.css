.details { --gap: .75rem }
.volumes { display: flex; flex-wrap: wrap; gap: .25rem; max-height: 9rem; overflow: auto; padding: 0; list-style: none }
.volumes li { margin: 0; padding: .1rem .45rem; border-radius: 5px; background: var(--muted) }
.volumes .middle { background: var(--measured-fill); color: var(--measured); font-weight: 600 }
.conflicts { display: grid; gap: .4rem; max-height: 14rem; overflow: auto; padding: 0; list-style: none }
.conflicts li { margin: 0; padding-inline-start: .6rem; border-inline-start: 2px solid var(--suspicious) }

@media print { .details { display: none } }
