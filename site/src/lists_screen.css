.lists { flex-wrap: nowrap }
.lists > :global([role=tablist]) { flex: 1; min-width: 0 }
.lists > button { flex: none }
hgroup { flex: 1 1 22rem; margin: 0 }

.tester { padding: 0.75rem 1.25rem; border-radius: var(--radius); background: var(--secondary) }
.tester input { width: 16rem; background: var(--background) }

.entry-cards { display: grid; grid-template-columns: repeat(auto-fill, minmax(min(19rem, 100%), 1fr)); gap: 1rem; padding: 0; list-style: none }
.entry-cards > li { display: grid; align-content: start; gap: 0.75rem; margin: 0; padding: 1rem }
.entry-cards header { display: flex; align-items: center; margin: 0 }
.entry-cards h2 { flex: 1; margin-inline: 0.25rem; font-size: 1.05rem }
.entry-cards .row { --gap: 0.375rem }
.entry-cards .badge { white-space: normal; overflow-wrap: anywhere }

/* A host's unmatched answers go beside the list, or after it where there's no room. */
.entries { display: flex; align-items: start; gap: 1rem }
.entries > .entry-cards { flex: 1; min-width: 0; margin: 0 }
@media (max-width: 56rem) { .entries { flex-direction: column; align-items: stretch } }
