ul { margin: 0; }
li, p { overflow-wrap: anywhere; }
.differences { margin-block: 0.75rem; max-height: 40dvh; overflow-y: auto; }

.report {
  display: flex;
  justify-content: space-between;
  align-items: start;
  gap: 1rem;
  margin: 1rem 1rem 0;
  padding: 0.75rem 1rem;
  border: 1px solid var(--border);
  border-radius: 0.6rem;
  background: var(--card);
  scroll-margin-block: 1rem;
}

:global(.paper) .report { margin: 0; }
.report ul { padding: 0; list-style: none; }
.report button { flex: none; }
