@import "stet/look";

@palette { color: #1f6b52; gray: warm }

:root {
  --radius: 6px;
  --margin: clamp(0.6rem, 2.2vw, 2rem);
  --font-heading: "Iowan Old Style", Charter, Georgia, "Liberation Serif", serif;
  --font-form: "Avenir Next Condensed", "Arial Narrow", "Liberation Sans Narrow", sans-serif;
  --font-typed: ui-monospace, Menlo, Consolas, "Liberation Mono", monospace;
  --desk: light-dark(#e3e9df, #17221d);
}

/* The small capitals that name a box, as on a printed form. */
.caption {
  margin: 0;
  font: 700 0.78rem/1.3 var(--font-form);
  letter-spacing: 0.09em;
  text-transform: uppercase;
}

.card { padding: 1.1rem 1.25rem; border: 1px solid var(--border) }

/* A field that reads as plain text until it's pointed at. */
.quiet {
  width: 100%;
  min-width: 0;
  max-width: none;
  height: auto;
  min-height: 0;
  padding: 0.22rem 0.4rem;
  border: 1px solid transparent;
  background-color: transparent;
  box-shadow: none;
  text-overflow: ellipsis;
}

.quiet:hover, .quiet:focus { border-color: var(--input); background-color: var(--background) }

.quiet.title {
  margin-left: -0.45rem;
  font: 700 var(--title-size, 1.25rem) / 1.25 var(--font-heading);
}

/* One post or thing in the plan. */
.entry {
  display: grid;
  grid-template-columns: minmax(0, 1fr);
  margin-bottom: 0.6rem;
  padding-block: 0.3rem 0.6rem;
  border-bottom: 1px solid var(--border);
}

.entry-title { display: flex; align-items: center; gap: 0.25rem }
.entry-title button { flex: none }

/* One shift or handover in the plan. It's tinted while its volunteer's slip is on show. */
.duty {
  display: grid;
  align-items: center;
  gap: 0.15rem;
  min-height: 2rem;
  margin-left: -0.45rem;
  border-radius: var(--radius);
}

.duty-note { grid-column: 2 / -1; margin-top: -0.3rem; overflow-wrap: anywhere }
.duty.on-show { background: var(--selected) }

@container (width < 34rem) {
  .duty-note { grid-column: 1 / -1 }
}

/* Time when nobody is at a post, or nobody holds a thing. */
.gap {
  background: repeating-linear-gradient(-45deg, color-mix(in srgb, var(--destructive) 35%, transparent) 0 2px, transparent 2px 6px) var(--destructive-soft);
  box-shadow: inset 0 0 0 1px var(--destructive);
}

@page { margin: 10mm }

/* At this size, two ordinary slips share a sheet of A4 or Letter. */
@media print {
  :root { font-size: 14px; color-scheme: light }
  :root, body { background: white }
}

.toasts { --toasts-inset: auto 1rem 3.25rem auto }
