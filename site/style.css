@import "stet/look";

/* The greens of the forest, on the warm paper of a field notebook. */
@palette { color: #2f6b45; gray: warm }

:root { --font-heading: "Iowan Old Style", Charter, "Bitstream Charter", Georgia, serif }

.account-link { display: flex; align-items: center; gap: .5rem; margin-inline-start: auto; color: inherit; text-decoration: none }
.short-form { max-width: 28rem }
.hint { margin-top: -.5rem; color: var(--muted-foreground) }
.halves { display: grid; grid-template-columns: minmax(0, 1fr); gap: 1.5rem 2rem; align-items: start }
@media (width >= 60rem) { .halves { grid-template-columns: repeat(2, minmax(0, 1fr)) } }
.note { overflow-wrap: anywhere; white-space: normal }
.field-pair { display: grid; grid-template-columns: 1fr 1fr; gap: 1rem }
footer > .apart { margin-inline-end: auto }

/* A warning goes at the top, since on a phone "Waiting for the server" would cover it at the foot. */
.toasts:has([data-kind=warning]) { --toasts-inset: 3.5rem 1rem auto auto }

.sealed { display: flex; gap: .5rem; color: var(--muted-foreground) }
.sealed svg { flex: none; margin-top: .15em }

/* Each of a morning's posts has a color. None is green, which is kept for supported crossings. */
.post-0 { --post: light-dark(#c2410c, #fb923c) }
.post-1 { --post: light-dark(#1d63d8, #6cabfb) }
.post-2 { --post: light-dark(#a21caf, #e879f9) }
.post-3 { --post: light-dark(#96700a, #facc15) }
.post-4 { --post: light-dark(#0e7490, #22d3ee) }
.post-5 { --post: light-dark(#be123c, #fb7185) }
.post-6 { --post: light-dark(#5b3fd0, #a78bfa) }
.post-7 { --post: light-dark(#78431b, #d6a77a) }
.post-8 { --post: light-dark(#475569, #a8b5c7) }
.post-9 { --post: light-dark(#d1418f, #f9a8d4) }
.post-10 { --post: light-dark(#1e3a8a, #c7d2fe) }
.post-11 { --post: light-dark(#7f1d1d, #fecaca) }
.post-name { white-space: nowrap }
.post-name::before { content: ""; display: inline-block; width: .65em; height: .65em; margin-inline-end: .4em; border-radius: 2px; background: var(--post) }

/* Signing in */
.entrance { max-width: 28rem; padding-top: 4vh }
.entrance .tagline { margin-top: -1rem; text-align: center }
.wordmark { display: flex; align-items: center; justify-content: center; gap: .6rem; font: 600 1.5rem var(--font-heading); color: var(--primary-text); text-decoration: none }
.sign-in { width: 100%; }
.signed-out { visibility: hidden }
.sign-in-again { width: 26rem; border: 0; background: none; box-shadow: none }
.sign-in-again[open] { display: grid; gap: 1rem }
.sign-in-again > .row { order: -1 }
.sign-in-again::backdrop { background: var(--background) }
fieldset[name=code] { display: contents }
