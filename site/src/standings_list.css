.standings { display: grid; gap: 0.5rem; padding: 0; list-style: none }
.standings > li, .player { display: flex; align-items: center; gap: 0.5rem; margin: 0 }
.rank { min-width: 1.25rem; color: var(--muted-foreground); font-size: 0.875rem }
.name { overflow-wrap: anywhere }
.points { margin-inline-start: auto }
