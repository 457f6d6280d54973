@import "stet/look";

/* The page is ink on paper, so that its only strong colours are the labels' highlighters. */
@palette { color: #35507a; gray: warm; buttons: ink }

:root {
  --font-size: 15px;
  --font-heading: "Iowan Old Style", Charter, Georgia, "Liberation Serif", serif;
  --desk: light-dark(#f6f3ec, #171614);
  /* As the background of a box that scrolls, this shades an edge while there's more beyond it. */
  --scroll-shades:
    linear-gradient(var(--card) 0 0) top / 100% 6px no-repeat local,
    linear-gradient(var(--card) 0 0) bottom / 100% 6px no-repeat local,
    linear-gradient(var(--border), transparent) top / 100% 6px no-repeat,
    linear-gradient(transparent, var(--border)) bottom / 100% 6px no-repeat;
}

html, body { background: var(--desk); }
h1, h2, h3, p { margin: 0; }
h1 { font-size: 1.9rem; }
h2 { font: 700 1.3rem / 1.25 var(--font-heading); }
h1, h2, h3 { overflow-wrap: anywhere; }

.top-bar {
  justify-content: space-between;
  display: flex;
  align-items: center;
  gap: 0.5rem;
  min-height: 3.5rem;
  padding-inline: clamp(0.75rem, 3vw, 1.5rem);
  border-bottom: 1px solid var(--border);
  background: var(--card);
}

.wordmark {
  display: flex;
  align-items: center;
  gap: 0.5rem;
  color: inherit;
  font: 700 1.1rem var(--font-heading);
  text-decoration: none;
}

.screen {
  display: grid;
  grid-template-columns: minmax(0, 1fr);
  gap: 1.25rem;
  max-width: 76rem;
  outline: none;
  margin-inline: auto;
  padding: 1.5rem clamp(0.75rem, 3vw, 1.5rem) 4rem;
}

.paper {
  padding: clamp(1rem, 3vw, 1.5rem);
  border: 1px solid var(--border);
  border-radius: 0.75rem;
  background: var(--card);
  box-shadow: 0 1px 3px rgb(60 45 10 / 0.06);
}

.saving { position: fixed; z-index: 2; top: 0.5rem; inset-inline-end: 4rem; padding: 0.5rem 1rem; }

.paper tr { --row-background: var(--card); }
.paper thead th { background: var(--card); }

.passage { font: clamp(1.15rem, 2.5vw, 1.45rem) var(--font-heading); white-space: pre-wrap; overflow-wrap: anywhere; }

/* An element with this class sets --hue to its label's. */
.hued {
  --tint: light-dark(oklch(0.93 0.055 var(--hue)), oklch(0.36 0.07 var(--hue)));
  --bar: light-dark(oklch(0.86 0.1 var(--hue)), oklch(0.44 0.1 var(--hue)));
  --ink: light-dark(oklch(0.36 0.11 var(--hue)), oklch(0.92 0.06 var(--hue)));
  print-color-adjust: exact;
}

.label-chip {
  padding: 0.15em 0.55em;
  border-radius: 0.3rem;
  background: var(--tint);
  color: var(--ink);
  font: 600 0.85rem var(--font-sans);
  overflow-wrap: break-word;
}

.legend { --gap: 0.4rem; }

.panel { display: grid; grid-template-columns: minmax(0, 1fr); gap: 1.25rem; margin: 0; padding: 0; }
.spread { justify-content: space-between; }
.ruled { display: grid; gap: 0.25rem; padding-top: 0.9rem; border-top: 1px solid var(--border); }
