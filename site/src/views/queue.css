.queue-layout { display: grid; grid-template-columns: 17rem minmax(0, 1fr); gap: 1.25rem; align-items: start; }
.queue { order: -1; position: sticky; top: 1rem; max-height: calc(100dvh - 2rem); padding: 0.5rem 0.75rem; overflow-y: auto; }
details { margin: 0; padding: 0.25rem 0; border: 0; }
summary { margin: 0; padding: 0.35rem 0.5rem; font-weight: 600; }

.entry { display: flex; align-items: center; justify-content: start; gap: 0.5rem; width: 100%; margin: 0; padding: 0.3rem 0.5rem; border-radius: 0.4rem; text-align: start; }
.entry span { overflow: hidden; text-overflow: ellipsis; white-space: nowrap; }
.entry :global(svg) { flex: none; color: var(--muted-foreground); }
.entry.settled :global(svg) { color: var(--success); }
.entry:hover { background: var(--muted); }
.entry[aria-current] { background: var(--desk); box-shadow: inset 0 0 0 1px var(--input); font-weight: 600; }

@media (max-width: 52rem) {
  .queue-layout { grid-template-columns: minmax(0, 1fr); }
  .queue { order: 0; position: relative; top: 0; max-height: none; }
}
