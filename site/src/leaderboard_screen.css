.podium { display: flex; align-items: end; justify-content: center; gap: 0.5rem; padding: 1.5rem 1rem 0; border-radius: 1.25rem; list-style: none }
.podium > li { display: grid; flex: 0 1 13rem; justify-items: center; gap: 0.375rem; min-width: 5.5rem; margin: 0; text-align: center; overflow-wrap: anywhere }
.faces { display: flex }
.faces > :global(*) { width: 2.75rem; height: 2.75rem; margin-inline: -0.35rem; border: 2px solid #fff; font-size: 1rem }
.step { display: grid; align-content: center; width: 100%; height: 4.25rem; border-radius: 0.75rem 0.75rem 0 0; color: var(--on-gold); background: #f0b48a; line-height: 1.25 }
.step b { font-size: 1.4rem; font-weight: 800 }
.rank-1 .step { height: 7rem; background: var(--gold) }
.rank-2 { order: -1 }
.rank-2 .step { height: 5.5rem; background: #e2ddf0 }

.climb { display: inline; margin-inline-end: 0.375rem; font-size: 0.75rem }

/* A phone only has room for the rank, the name and the points. */
@media (max-width: 40rem) {
  .player-lines :global(:is(th, td)) { padding-inline: 0.375rem; white-space: normal }
  .player-lines :global(:is(th, td):nth-child(n + 4)) { display: none }
}
