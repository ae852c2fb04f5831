@import "stet/look";

@palette { color: #1f6b52; gray: warm }

:root {
  --radius: 6px;
  --font-heading: "Iowan Old Style", Charter, Georgia, "Liberation Serif", serif;
  --font-form: "Avenir Next Condensed", "Arial Narrow", "Liberation Sans Narrow", sans-serif;
  --font-typed: ui-monospace, Menlo, Consolas, "Liberation Mono", monospace;
  --desk: light-dark(#e3e9df, #17221d);
}

/* The small capitals that name a box, as on a printed form. */
.caption {
  margin: 0;
  font: 700 0.78rem/1.3 var(--font-form);
  letter-spacing: 0.09em;
  text-transform: uppercase;
}
