form { max-width: none }
label { gap: 0.625rem; max-width: none }
input { max-width: none; min-height: 2.875rem; font-size: 1.05rem }

/* The button stays in reach however many prompts there are, above a phone's tab bar. */
.save-bar {
  position: sticky;
  bottom: 0.75rem;
  display: flex;
  align-items: center;
  justify-content: space-between;
  padding: 0.625rem 0.625rem 0.625rem 1.25rem;
  border: 1px solid var(--border);
  border-radius: var(--radius);
  background: var(--card);
  box-shadow: 0 6px 24px #220d4526;
}
@media (max-width: 48rem) { .save-bar { bottom: 4.5rem } }

summary { overflow-wrap: anywhere }
.cheat-sheet { max-height: 22rem; overflow-y: auto; overflow-wrap: anywhere }
