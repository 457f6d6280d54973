.home { max-width: 60rem; }
.pitch { display: grid; gap: 1rem; justify-items: center; text-align: center; padding-block: 1.5rem 0.75rem; }
.pitch h1 { font-size: clamp(1.9rem, 5vw, 2.75rem); line-height: 1.1; }
.pitch > p { max-width: 40rem; font-size: 1.1rem; text-wrap: balance; }
.specimen { display: grid; gap: 1.25rem; margin: 0; }
figcaption { --column-width: 13rem; --gap: 1rem; border-top: 1px solid var(--border); padding-top: 1.25rem; color: inherit; font-size: inherit; }
.pitch .row { justify-content: center; }
.damaged > * { white-space: normal; overflow-wrap: anywhere; }
.damaged .danger { color: var(--destructive); }
