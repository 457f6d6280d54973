.with-aside { display: grid; grid-template-columns: minmax(0, 1fr) 19rem; gap: 1.25rem; align-items: start; }
footer { padding-top: 1rem; border-top: 1px solid var(--border); }
.guideline { margin-top: 0.3rem; white-space: pre-line; overflow-wrap: anywhere; }

.pager { display: flex; flex-wrap: wrap; gap: 0.4rem; max-height: 7.5rem; padding: 4px; overflow-y: auto; }
.pager button { min-width: 2rem; min-height: 0; height: 2rem; padding: 0; border-radius: 1rem; }
.pager .finished { border-color: var(--success); background: var(--success); color: var(--card); }
.pager [aria-current] { box-shadow: 0 0 0 1px var(--card), 0 0 0 3px var(--foreground); }

@media (max-width: 56rem) {
  .with-aside { grid-template-columns: minmax(0, 1fr); }
}
