ul { gap: 0.5rem 1rem; padding: 0; list-style: none }
li { display: flex; align-items: center; gap: 0.375rem; margin: 0; font-size: 0.9rem; overflow-wrap: anywhere }
