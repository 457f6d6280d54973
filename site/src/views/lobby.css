.lobby { max-width: 48rem; }
.people { margin: 0; padding: 0; list-style: none; }
.people li { display: flex; align-items: center; gap: 0.9rem; margin: 0; padding-block: 0.8rem; border-bottom: 1px solid var(--border); }
.person { display: grid; flex: 1; overflow-wrap: anywhere; }
.people button { min-width: 5.75rem; }
progress { width: 30%; }
form input { flex: 1 1 10rem; width: auto; }

@media (max-width: 36rem) {
  progress { display: none; }
}
