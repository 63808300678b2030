.prompt-editors { display: grid; gap: 0.75rem }
.prompt-editors > :global(li) { display: flex; align-items: start; gap: 0.5rem; padding: 1rem 0.75rem; border: 1px solid var(--border); border-radius: var(--radius); background: var(--card) }
.prompt-fields { display: grid; flex: 1; gap: 0.625rem; min-width: 0 }
.prompt-fields select { width: auto; max-width: 100% }
.source-field { display: flex; flex-wrap: wrap; align-items: center; gap: 0.25rem 0.5rem; max-width: none }
