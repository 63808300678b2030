@import "stet/look";

/* A game show's stage: violet curtains and gold lights. A screen's own styles are beside its file. */
@palette { color: #7c2fd0 }

:root {
  --radius: 12px;
  --font-size: 16px;
  --secondary: light-dark(#eee7fa, #2d2540);
  --gold: #ffcb47;
  --on-gold: #2c1250;
}

body { background: light-dark(#faf8fe, #120d1c) }

/* These space what's in them with gaps. */
:where(.card, .marquee, .save-bar) :where(p, h2) { margin-block: 0 }

h1, h2, h3, .show-title { overflow-wrap: anywhere }

.marquee {
  color: #fff;
  background:
    radial-gradient(circle at 92% -10%, #e0479e99, transparent 55%),
    linear-gradient(135deg, #220d45, #51209b);
}
.show-title { font-size: clamp(1.75rem, 5vw, 2.75rem); font-weight: 800; line-height: 1.1; letter-spacing: -0.02em }

.banner { display: flex; flex-wrap: wrap; align-items: center; gap: 1rem 1.25rem; padding: clamp(1.25rem, 3vw, 2rem); border-radius: 1.25rem }
.banner > svg { width: 2.75rem; height: 2.75rem; color: var(--gold) }
.banner > div { display: grid; flex: 1 1 13rem; gap: 0.375rem }
.banner h2:not(.show-title) { font-size: 1.5rem; font-weight: 800 }

.lost { display: grid; justify-items: center; gap: 1.5rem; max-width: 36rem; margin: 15vh auto 0; padding: 1rem; text-align: center }

/* Signing in */
.lobby { display: grid; grid-template-columns: 1fr 1fr; min-height: 100dvh }
.lobby > aside { display: grid; align-content: center; gap: 1rem; padding: clamp(1.5rem, 6vw, 5rem); font-size: 1.15rem }
.lobby > aside > svg { width: 3.5rem; height: 3.5rem; color: var(--gold) }
.lobby > main { place-self: center; width: min(100%, 27rem); padding: 1.5rem }
@media (max-width: 48rem) {
  .lobby { grid-template: auto 1fr / 1fr }
  .lobby > main { align-self: start }
}

.sign-in { width: 100%; max-width: 24rem; margin-inline: auto }
.signed-out { visibility: hidden }
.sign-in-again { width: 26rem; border: 0; background: none; box-shadow: none }
.sign-in-again[open] { display: grid; gap: 1rem }
.sign-in-again > .row { order: -1 }
.sign-in-again::backdrop { background: var(--background) }
fieldset[name=code] { display: contents }

/* Each kind of prompt keeps its color on every screen. */
.goal-crowd { --goal: light-dark(#6d28c4, #c9a6ff) }
.goal-lone { --goal: light-dark(#0b6b66, #5fdccf) }
.badge.goal { border: 0; color: var(--goal); background: color-mix(in srgb, var(--goal) 13%, transparent); font-weight: 600 }
.badge.source { white-space: normal; overflow-wrap: anywhere }
.prompt { --gap: 0.625rem }
.prompt .question { font-size: 1.2rem; font-weight: 700; line-height: 1.3; overflow-wrap: anywhere }

/* A main column with a narrower one beside it. */
.with-aside { display: grid; grid-template-columns: minmax(0, 1fr) 21rem; gap: 1.5rem; align-items: start }
@media (max-width: 56rem) { .with-aside { grid-template-columns: minmax(0, 1fr) } }

/* Marks the person who is looking. */
mark { padding: 0.05rem 0.45rem; border-radius: 1rem; color: var(--on-gold); background: var(--gold); font-size: 0.8rem; font-weight: 700 }
