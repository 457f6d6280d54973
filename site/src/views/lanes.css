.lanes, .key { --tag-font: ui-monospace, Menlo, Consolas, monospace; }

.lanes, .excerpt {
  --lane-height: 0.875rem;
  --lanes-height: calc(var(--lanes) * var(--lane-height));
}

.lanes {
  overflow-x: clip;
  line-height: calc(1.9em + var(--lanes-height));
  /* A line's spare height is shared above and below it, but the lanes are all below. */
  margin-block: calc(var(--lanes-height) / -2) calc(var(--lanes-height) / 2);
}

@media screen and (width > 52rem) {
  /* It has three lines, or what the window can spare from the headings and a row of choices. */
  .excerpt {
    max-height: max(3 * (2.8rem + var(--lanes-height)), 100dvh - 32rem);
    overflow-y: auto;
    background: var(--scroll-shades);
  }

  /* A word that's scrolled to brings its bars, and the next line if that fits. */
  .excerpt .piece { scroll-margin-block: 0.4em calc(2.3em + 2 * var(--lanes-height)); }
}

/* If a line broke between a word and its bars, they would be drawn under the wrong words. This has
   to be inline, or a phrase that runs against the passage's direction would be laid out backwards. */
.unbroken { white-space: pre; }
.piece { position: relative; }
/* Punctuation is drawn back across the room that its word was given. The bars stay as they are. */
.pulled { position: relative; }
.aside { color: var(--muted-foreground); }

.bar.faded {
  background: color-mix(in oklab, var(--bar) 25%, var(--card));
  color: var(--muted-foreground);
}

.bar {
  position: absolute;
  inset-inline: 0 -0.5px;
  top: calc(100% + 3px + var(--lane) * var(--lane-height));
  height: calc(var(--lane-height) - 2px);
  background: var(--bar);
  color: var(--ink);
  font: normal 400 0.68rem / calc(var(--lane-height) - 2px) var(--tag-font);
}

.bar[data-tag]::before {
  content: attr(data-tag) / "";
  padding-inline-start: 2px;
  word-spacing: -0.5ch;
}

/* This is a span's first bar. A screen reader hears it in full, and none of the rest. */
.bar[data-person]::before { content: attr(data-tag) / attr(data-tip); font-weight: 700; }

.key { display: grid; gap: 0.4rem; font-size: 0.85rem; }
.key ul { margin: 0; padding: 0; row-gap: 0.3rem; list-style: none; }
.key ul:first-child { column-gap: 1rem; }
.key li { margin: 0; overflow-wrap: anywhere; }
.key b { font-family: var(--tag-font); font-weight: 700; }
