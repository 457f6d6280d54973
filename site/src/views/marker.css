.marker { display: grid; grid-template-columns: minmax(0, 1fr); gap: 0.5rem; outline: none; }
#marker { padding-block: 0.5rem; border-radius: 0.25rem; user-select: none; -webkit-user-select: none; }
#marker:focus-visible { outline: 1px dashed var(--input); outline-offset: 6px; }

/* A word that's scrolled to leaves room for the passage's number above, and the pens below. */
.word { padding-block: 0.1em; cursor: pointer; scroll-margin-block: 35vh; }

/* The shadows fill the spaces between the words. */
.word.selected {
  --shade: light-dark(#c9ced8, #565d6b);
  background: var(--shade);
  box-shadow: 0.14em 0 var(--shade), -0.14em 0 var(--shade);
}

/* The labels stay within reach while a long passage is scrolled. */
.pens { position: sticky; bottom: 0; display: grid; gap: 0.6rem; padding-block: 0.5rem; background: var(--card); --gap: 0.5rem; }
.pen { max-width: 100%; border-color: var(--bar); background: var(--tint); color: var(--ink); font-weight: 600; white-space: normal; }
.pen:enabled:hover { background: var(--bar); }
.pen:disabled { opacity: 0.7; }
.pen kbd { border-color: var(--bar); background: var(--card); color: inherit; }

@media (hover: hover) {
  .word:hover { text-decoration: underline dotted; text-underline-offset: 0.2em; }
}

.for-touch { display: none; }

@media (pointer: coarse) {
  .for-touch { display: inline; }
  .for-mouse, .pen kbd { display: none; }
}
