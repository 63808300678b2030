ul { display: grid; gap: 0.875rem; margin-block: 0.25rem 0; padding: 0; list-style: none }
li { display: grid; grid-template-columns: minmax(0, 1fr); gap: 0.125rem; margin: 0 }

.bar {
  position: relative;
  isolation: isolate;
  display: flex;
  align-items: center;
  gap: 0.625rem;
  margin-bottom: 0.25rem;
  padding: 0.4rem 0.75rem 0.4rem 0.4rem;
  overflow: hidden;
  border-radius: 0.625rem;
  background: color-mix(in srgb, var(--foreground) 3.5%, transparent);
}
.bar strong { flex: 1; overflow-wrap: anywhere }
.fill { position: absolute; inset-block: 0; inset-inline-start: 0; z-index: -1; background: color-mix(in srgb, var(--foreground) 8%, transparent) }
.size { min-width: 1.875rem; padding: 0.2rem; border-radius: 0.4rem; background: var(--card); font-weight: 700; text-align: center }
.verdict { color: var(--muted-foreground); font-size: 0.875rem; text-align: end }
.scored .fill { background: color-mix(in srgb, var(--goal) 22%, transparent) }
.scored .size { color: var(--card); background: var(--goal) }
.scored .verdict { color: var(--goal); font-size: 1rem; font-weight: 700 }

.line { display: flex; align-items: center; justify-content: space-between; gap: 0.5rem; padding-inline-end: 0.75rem }
.line > :global(button) { color: var(--muted-foreground) }
.answer { padding-inline-start: 0.5rem; color: var(--muted-foreground); font-size: 0.875rem; overflow-wrap: anywhere }
.typed { color: var(--foreground) }

.tie { padding: 0.625rem 0.75rem; border: 1px dashed light-dark(#a86a00, var(--gold)); border-radius: 0.625rem; background: color-mix(in srgb, var(--gold) 14%, transparent) }
.tie .answer { padding: 0 }
.tie .row > :global(button:not(.ghost)) { color: var(--on-gold); background: var(--gold); font-weight: 600 }
.tie .row { margin-top: 0.375rem }
.unclaimed { font-size: 0.875rem }
