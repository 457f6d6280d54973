.marked { line-height: 2.5; }

mark {
  position: relative;
  padding: 0.05em 0;
  border-radius: 2px;
  background: var(--tint);
  box-shadow: 0 3px var(--bar);
  color: inherit;
}

/* The name takes no room in the line, so the words stay put while they're being marked. */
mark::before {
  content: attr(data-label);
  position: absolute;
  top: -1.15em;
  inset-inline-start: 0;
  max-width: 10em;
  overflow: hidden;
  background: var(--card);
  color: var(--ink);
  font: 700 0.68rem / 1.15 var(--font-sans);
  text-overflow: ellipsis;
  white-space: nowrap;
}
