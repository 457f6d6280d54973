.queue-layout { display: grid; grid-template-columns: 18rem minmax(0, 1fr); gap: 1.25rem; align-items: start; }
.queue { order: -1; padding: 0.75rem 0.5rem; }
.queue > button { width: 100%; margin-bottom: 0.5rem; }
.kinds { max-height: max(20rem, 100dvh - 17.25rem); }
.kind { font-weight: 600; }

.entry { position: relative; display: flex; align-items: center; gap: 0.5rem; min-width: 0; margin-inline-start: -1rem; }
.entry span { overflow: hidden; text-overflow: ellipsis; white-space: nowrap; }
.entry :global(svg) { flex: none; color: var(--muted-foreground); }
.entry.settled :global(svg) { color: var(--success); }

@media (max-width: 52rem) {
  .queue-layout { grid-template-columns: minmax(0, 1fr); }
  /* The tree scrolls itself into view, so it has to leave room for the dispute below it. */
  .kinds { max-height: 9rem; }
}
