@import "stet/look";

/* The greens of the forest, on the warm paper of a field notebook. */
@palette { color: #2f6b45; gray: warm }

:root { --font-heading: "Iowan Old Style", Charter, "Bitstream Charter", Georgia, serif }

.account-link { display: flex; align-items: center; gap: .5rem; margin-inline-start: auto; color: inherit; text-decoration: none }
.short-form { max-width: 28rem }
.hint { margin-top: -.5rem; color: var(--muted-foreground) }

/* Signing in */
.entrance { max-width: 28rem; padding-top: 8vh }
.wordmark { display: flex; align-items: center; justify-content: center; gap: .6rem; font: 600 1.5rem var(--font-heading); color: var(--primary-text); text-decoration: none }
.sign-in { width: 100%; max-width: 24rem; margin-inline: auto }
.signed-out { visibility: hidden }
.sign-in-again { width: 26rem; border: 0; background: none; box-shadow: none }
.sign-in-again[open] { display: grid; gap: 1rem }
.sign-in-again > .row { order: -1 }
.sign-in-again::backdrop { background: var(--background) }
fieldset[name=code] { display: contents }
