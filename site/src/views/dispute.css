h2 { outline: none; scroll-margin-top: 2rem; }
.choices { display: grid; grid-template-columns: repeat(auto-fit, minmax(13rem, 1fr)); gap: 0.75rem; }

.choice {
  display: flex;
  flex-wrap: wrap;
  place-content: start;
  align-items: center;
  gap: 0.4rem 0.6rem;
  padding: 0.8rem 0.9rem;
  border: 1px solid var(--input);
  border-radius: 0.6rem;
  scroll-margin-bottom: 0.75rem;
  text-align: start;
  white-space: normal;
  overflow-wrap: anywhere;
}

.choice:enabled:hover { background: var(--desk); }
.choice:disabled { border-style: dashed; opacity: 0.7; }

.choice:enabled[aria-pressed="true"] {
  border-color: var(--success);
  background: color-mix(in oklab, var(--success) 7%, var(--card));
  box-shadow: 0 0 0 1px var(--success);
}

.quote { flex-basis: 100%; font: 1.15rem / 1.3 var(--font-heading); }

.guidance { grid-template-columns: repeat(auto-fit, minmax(15rem, 1fr)); gap: 1.25rem; align-items: start; }
.as-written { display: grid; gap: 0.5rem; white-space: pre-line; overflow-wrap: anywhere; }
.roomy { width: min(50rem, 100vw - 1.5rem); max-width: none; }

/* The words keep the other choices' colours, so a thick border says which is chosen. */
@media (forced-colors: active) {
  .choice:enabled[aria-pressed="true"] {
    forced-color-adjust: auto;
    padding: calc(0.8rem - 4px) calc(0.9rem - 4px);
    border: 5px solid Highlight;
    background: ButtonFace;
    color: ButtonText;
  }
}
