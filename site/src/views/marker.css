.marker { display: grid; grid-template-columns: minmax(0, 1fr); gap: 0.5rem; outline: none; }
#marker { padding-block: 0.5rem; border-radius: 0.25rem; user-select: none; -webkit-user-select: none; }
#marker:focus-visible { outline: 1px dashed var(--input); outline-offset: 6px; }

/* A word that's scrolled to leaves room for the passage's number above, and the pens below. */
.word { padding-block: 0.1em; cursor: pointer; scroll-margin-block: 35vh 40vh; }
/* In a dialog, the pens stop short of its padding. */
:global(dialog) .word { scroll-margin-bottom: calc(40vh + 2rem); }

/* The shadows fill the spaces between the words. */
.word.selected {
  --shade: light-dark(#c9ced8, #565d6b);
  background: var(--shade);
  box-shadow: 0.14em 0 var(--shade), -0.14em 0 var(--shade);
}

@media (forced-colors: active) {
  .word.selected { --shade: Highlight; forced-color-adjust: none; color: HighlightText; }
}

/* The labels stay within reach while a long passage is scrolled. */
.pens { position: sticky; bottom: 0; display: grid; gap: 0.6rem; padding-block: 0.5rem; background: var(--card); --gap: 0.5rem; }

@media screen {
  /* They cover under two fifths of the window, and scroll beneath their hint if they need more. */
  .pens { max-height: calc(40dvh - 1px); grid-template-rows: auto minmax(0, 1fr); }

  .pens .row {
    /* This leaves room for a focus ring. */
    margin: -4px;
    padding: 4px;
    overflow-y: auto;
    background: var(--scroll-shades);
  }
}

.pen { max-width: 100%; border-color: var(--bar); background: var(--tint); color: var(--ink); font-weight: 600; white-space: normal; overflow-wrap: anywhere; }
.pen:enabled:hover { background: var(--bar); }
.pen:disabled { opacity: 0.7; }
.pen kbd { border-color: var(--bar); background: var(--card); color: inherit; }

/* A swipe past the last label mustn't carry the selected words out of sight. */
@media (max-width: 56rem) {
  .pens .row:has(.pen:enabled) { overscroll-behavior-y: contain; }
}

/* Two long names fit side by side on a phone. */
@media (max-width: 30rem) {
  .pen { padding-inline: 0.5rem; font-size: 0.875rem; }
}

@media (hover: hover) {
  .word:hover { text-decoration: underline dotted; text-underline-offset: 0.2em; }
}

.for-touch { display: none; }

@media (pointer: coarse) {
  .for-touch { display: inline; }
  .for-mouse, .pen kbd { display: none; }
}
