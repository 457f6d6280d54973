.marked {
  --flag-height: 0.8rem;
  /* A mark gets its own if its name has to move. */
  --pull: 0px;
  --lift: 0px;
  --top: 0px;
  container-type: inline-size;
  isolation: isolate;
  line-height: 2.5;
}

mark {
  position: relative;
  /* With part of a pixel here, the first word could be drawn a pixel above the rest. */
  padding: 1px 0;
  border-radius: 2px;
  background: var(--tint);
  box-shadow: 0 3px var(--bar);
  color: inherit;
}

/* A line has room for one row of names. Where they reach higher, this box is raised to make the line
   taller, and the word in it is put back down. */
.headroom { vertical-align: max(var(--top) - var(--flag-height), 0px); }
.headroom > span { vertical-align: min(var(--flag-height) - var(--top), 0px); }

/* The name takes no room along the line, so the words stay put while they're being marked. */
.pole {
  position: absolute;
  top: calc(-1 * var(--lift));
  inset-inline-start: 0;
  width: 1px;
  height: var(--lift);
  background: var(--ink);
}

.flag {
  position: absolute;
  z-index: 1;
  bottom: 100%;
  inset-inline-start: calc(-1 * var(--pull));
  width: max-content;
  max-width: 100cqi;
  background: var(--card);
  color: var(--ink);
  font: 700 0.68rem / var(--flag-height) var(--font-sans);
  white-space: normal;
}

.flag::before { content: attr(data-label); }

/* A name is above its highlight, so it can't have the colour of the words on that. */
@media (forced-colors: active) {
  .flag { color: CanvasText; }
  .pole { background: CanvasText; }
}
