.podium { display: flex; align-items: end; justify-content: safe center; gap: 0.5rem; padding: 1.5rem 1rem 0; overflow-x: auto; border-radius: 1.25rem; list-style: none }
.podium > li { display: grid; flex: 0 1 11rem; justify-items: center; gap: 0.375rem; min-width: 5.5rem; margin: 0; text-align: center; overflow-wrap: anywhere }
.podium :global(.avatar) { width: 3rem; height: 3rem; font-size: 1.1rem }
.step { display: grid; align-content: center; width: 100%; height: 4.25rem; border-radius: 0.75rem 0.75rem 0 0; color: var(--on-gold); background: #f0b48a; line-height: 1.25 }
.step b { font-size: 1.4rem; font-weight: 800 }
.rank-1 .step { height: 7rem; background: var(--gold) }
.rank-2 .step { height: 5.5rem; background: #e2ddf0 }

.climb { margin-inline-end: 0.375rem; font-size: 0.75rem }
