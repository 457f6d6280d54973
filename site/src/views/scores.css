.summary { display: grid; grid-template-columns: 1.3fr 1fr 1fr 1fr; gap: 1rem; }
.tile { display: grid; align-content: start; justify-content: stretch; gap: 0.2rem; padding-block: 1rem; text-align: start; }
.tile strong { display: flex; align-items: center; justify-content: space-between; }
button.tile:enabled:hover { border-color: var(--foreground); }
.figure { font: 700 2.6rem / 1.1 var(--font-heading); font-variant-numeric: lining-nums; }

.verdict-reliable { --tone: var(--success); }
.verdict-tentative { --tone: var(--warning); }
.verdict-unreliable { --tone: var(--destructive); }
.verdict-unknown { --tone: var(--muted-foreground); }

.verdict {
  padding: 0.2em 0.65em;
  border-radius: 1rem;
  background: color-mix(in oklab, var(--tone) 13%, transparent);
  color: color-mix(in oklab, var(--tone) 80%, var(--foreground));
  font-size: 0.85rem;
  font-weight: 600;
  white-space: nowrap;
}

.gauge { display: flex; align-items: center; justify-content: end; gap: 0.75rem; }
.gauge strong { min-width: 2.6em; }
.track { position: relative; flex: 1; min-width: 5rem; height: 0.55rem; border-radius: 1rem; background: var(--muted); }
.fill { display: block; height: 100%; border-radius: inherit; background: var(--tone); print-color-adjust: exact; }
.track::after { content: ""; position: absolute; inset: -4px 20% -4px 67%; border-inline: 1px solid var(--foreground); }

/* Long names wrap, so that the pinned column of pairs leaves room for the scores beside it. */
.pair, #by-pair :global(th > span), #by-label :global(.label-chip) {
  display: inline-block;
  width: max-content;
  white-space: normal;
  overflow-wrap: anywhere;
}

.pair { max-width: min(20rem, 36vw); padding-block: 0.3rem; }
#by-pair :global(th > span) { max-width: min(12rem, 36vw); }
#by-label :global(.label-chip) { max-width: min(20rem, 70vw); }

@media (max-width: 52rem) {
  .summary { grid-template-columns: 1fr 1fr; gap: 0.75rem; }
}
