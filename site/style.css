@import "stet/look";

@palette { color: #2f4b9a; gray: warm }

:root {
  --font-reading: Charter, "Bitstream Charter", "Iowan Old Style", Georgia, serif;
}

h1 { font-family: var(--font-reading); font-size: 1.9rem; overflow-wrap: anywhere }

.account { flex-wrap: nowrap }
.account > a { display: flex; align-items: center; gap: 0.5rem; min-width: 0; color: inherit; text-decoration: none }
.alone { padding-block-start: 12vh }
.short { max-width: 28rem }
.one-field > button { align-self: end; min-width: 6.5rem }
main > hgroup { margin-block-end: 1.25rem }
.moves > h3 { margin-block: 0.75rem 0 }
.person { display: flex; align-items: center; gap: 0.75rem }

/* A name or a title, with a line of detail under it. */
.titled { display: grid; min-width: 0 }
.titled > a { font-weight: 600; color: inherit }
.titled > a:not(:hover) { text-decoration: none }
.titled > small { color: var(--muted-foreground); font-weight: 400 }

.emblem {
  display: grid;
  place-items: center;
  flex: none;
  width: 2.75rem;
  height: 2.75rem;
  border-radius: 50%;
  font-size: 1.25rem;
  background: var(--selected);
  color: var(--primary-text);
}

.emblem.done { background: var(--success-soft); color: var(--success) }
.audience { display: flex; align-items: center; gap: 0.5rem }

.reading { --gap: 1.25rem; width: 100%; max-width: 44rem; margin-inline: auto; outline: none; overflow-wrap: anywhere }
.wording { font-family: var(--font-reading); font-size: 1.125rem; line-height: 1.65 }

/* Each line runs in the direction of its own first letter. A draft's dd is a line of unsaved text. */
.lines, .draft dd { white-space: pre-wrap; unicode-bidi: plaintext }

.at-foot { position: fixed; inset: auto 1rem 1rem; z-index: 100; max-width: 36rem; max-height: 60vh; margin-inline: auto; overflow: auto }

/* Otherwise a comparison's 8 changed to 5 reads as 85. */
.reading del + ins { margin-inline-start: 0.5em }

.editor { display: grid; grid-template-columns: minmax(0, 1fr); gap: 1.5rem 2rem; align-items: start; max-width: none }

@media (min-width: 64rem) {
  .editor { grid-template-columns: minmax(0, 1fr) 21rem }
}

/* A refusal goes under the button. It's scrolled to with room for fields' messages to push it down. */
.editor > .form-error { grid-column: 1; margin-block: -0.75rem 0; scroll-margin-block-end: 6rem }

.sign-in { width: 100%; max-width: 24rem; margin-inline: auto }
.signed-out { visibility: hidden }
.sign-in-again { width: 26rem; border: 0; background: none; box-shadow: none }
.sign-in-again[open] { display: grid; gap: 1rem }
.sign-in-again > .row { order: -1 }
.sign-in-again::backdrop { background: var(--background) }
