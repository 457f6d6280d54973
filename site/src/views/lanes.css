.lanes {
  overflow-x: clip;
  --lane-height: 0.875rem;
  --lanes-height: calc(var(--lanes) * var(--lane-height));
  line-height: calc(1.9em + var(--lanes-height));
  /* A line's spare height is shared above and below it, but the lanes are all below. */
  margin-block: calc(var(--lanes-height) / -2) calc(var(--lanes-height) / 2);
}

/* If a line broke between a word and its bars, they would be drawn under the wrong words. This has
   to be inline, or a phrase that runs against the passage's direction would be laid out backwards. */
.unbroken { white-space: pre; }
.piece { position: relative; }
.aside { color: var(--muted-foreground); }

.bar.faded {
  background: color-mix(in oklab, var(--bar) 25%, var(--card));
  color: var(--muted-foreground);
  font-weight: 400;
}

.bar {
  position: absolute;
  inset-inline: 0 -0.5px;
  top: calc(100% + 3px + var(--lane) * var(--lane-height));
  height: calc(var(--lane-height) - 2px);
  background: var(--bar);
  color: var(--ink);
  font: normal 700 0.625rem / calc(var(--lane-height) - 2px) var(--font-sans);
}

.bar[data-name] { z-index: 1; }

.bar[data-name]::before {
  content: attr(data-name);
  position: absolute;
  inset-inline-start: 3px;
  max-width: 5em;
  overflow: hidden;
  text-overflow: ellipsis;
  white-space: nowrap;
}
