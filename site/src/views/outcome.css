.outcome { display: grid; grid-template-columns: minmax(0, 1fr) 23rem; gap: 1.25rem; align-items: start; }
.outcome :global(.passage) { font-size: 1.15rem; }
.note p { white-space: pre-line; overflow-wrap: anywhere; }

@media (max-width: 56rem) {
  .outcome { grid-template-columns: minmax(0, 1fr); }
  .notes { order: -1; }
}
