.on-air { color: var(--gold); font-size: 0.8rem; font-weight: 700; letter-spacing: 0.14em; text-transform: uppercase }
.on-air::before { content: ""; display: inline-block; width: 0.6rem; height: 0.6rem; margin-inline-end: 0.5rem; border-radius: 50%; background: #ff5470; box-shadow: 0 0 0.6rem #ff5470 }

.gold { min-height: 3rem; padding-inline: 1.5rem; border: 0; color: var(--on-gold); background: var(--gold); font-size: 1.05rem; font-weight: 700 }
.gold:hover { background: color-mix(in srgb, var(--gold) 80%, white) }

.goals { display: grid; grid-template-columns: repeat(auto-fit, minmax(13rem, 1fr)); gap: 1rem 1.5rem }
.goals p { margin-top: 0.375rem }
