/* A slip is paper, so it keeps its own colors in dark mode. */
.slip {
  --paper: #fffcf0;
  --ink: #22261f;
  --rule: #b9b8a4;
  --red: #b3261e;
  container-type: inline-size;
  color: var(--ink);
  font: 0.8rem/1.35 var(--font-typed);
  overflow-wrap: anywhere;
  filter: drop-shadow(0 1px 1px #0003) drop-shadow(0 6px 10px #0002);
}

.slip.revised { --paper: #fff5f1 }
p { margin: 0 }
.sheet, .stub { background: var(--paper); padding: 1rem 1.5rem 1rem 2.75rem }

header { display: flex; align-items: center; gap: 1rem; margin-bottom: 0.7rem }
.titles { flex: 1; min-width: 0 }

.head-event { font: 700 1.1rem/1.12 var(--font-form); letter-spacing: 0.03em }
.head-date { font: 0.9rem/1.3 var(--font-form) }
.head-name { font: 700 1.9rem/1.25 var(--font-heading) }
.line-struck .head-name { font-size: 1rem }

/* The number is in the corner that a thumb lifts, and has none of the stamp's frame or slant. */
.corner { flex: none; order: 1; align-self: start }
.corner .line { align-items: center; gap: 0.3rem }
.corner .flag { position: static }
.number { font: 700 2.4rem/1 var(--font-heading); font-variant-numeric: lining-nums; white-space: nowrap }

.stamp {
  display: grid;
  padding: 0.3rem 0.7rem;
  border: 2px solid;
  border-radius: 4px;
  color: #35577d;
  font-family: var(--font-form);
  letter-spacing: 0.09em;
  text-align: center;
  text-transform: uppercase;
  white-space: nowrap;
  rotate: -2deg;
}

.stamp b { font-size: 1rem }
.stamp small { color: inherit; font-size: 0.65rem }
.revised .stamp { border: 4px double; color: var(--red); rotate: -6deg }
.revised .stamp b { font-size: 1.3rem }

.box { border: 1.5px solid var(--ink) }
.box + .box { border-top: 0 }
.box h3 { padding: 0.2rem 0.5rem; background: #22261f14; color: inherit }

.line { position: relative; display: flex }
:is(.box, .stub) .line { border-top: 1px solid var(--rule) }
.time, .label, .words { padding: 0.28rem 0.5rem }
.time, .label { flex: none; border-right: 1px solid var(--rule) }
.time { width: 3.6rem; white-space: nowrap }
.label { width: 11.1rem; font: 700 0.88rem/1.23 var(--font-form) }
.time + .label { width: 7.5rem }
.words { flex: 1; min-width: 0 }
.words small { color: #55584c; font-size: 0.72rem; white-space: nowrap }
.vacant { color: var(--red) }

.flag {
  position: absolute;
  top: 0.25rem;
  right: calc(100% + 3px);
  padding: 0.1rem 0.55rem 0.1rem 0.25rem;
  font: 700 0.68rem/1.3 var(--font-form);
  text-transform: uppercase;
  white-space: nowrap;
}

.line-added { background: #ffee8c }

.line-added .flag {
  background: var(--red);
  color: white;
  clip-path: polygon(0 0, 80% 0, 100% 50%, 80% 100%, 0 100%);
}

.line-struck, .line-struck :is(small, .vacant) { color: #6f6f66 }
.line-struck > :not(.flag) { text-decoration: line-through }

/* The notches at each end of the perforation are cut out of the two halves. */
.sheet, .stub {
  mask:
    radial-gradient(circle 8px at 0 var(--edge), #0000 95%, #000) left / 51% 100% no-repeat,
    radial-gradient(circle 8px at 100% var(--edge), #0000 95%, #000) right / 51% 100% no-repeat;
}

.sheet { --edge: 100% }
.stub { --edge: 0; padding-top: 0.5rem; border-top: 2px dashed #7c7d6e }

.tear {
  display: flex;
  align-items: center;
  gap: 0.4rem;
  margin-bottom: 0.4rem;
  color: #55584c;
  font-size: 0.68rem;
}

.stub-boxes { display: grid; grid-template-columns: 1fr 28%; border: 1.5px solid var(--ink) }

.stub-name {
  display: flex;
  flex-wrap: wrap;
  align-items: baseline;
  gap: 0 0.75rem;
  padding: 0.2rem 0.5rem;
}

.stub-name .number { font-size: 1.7rem }
.stub-name .name { flex: 1 1 6.5rem; font: 700 1.1rem/1.2 var(--font-heading) }
.stub-name .caption { margin-left: auto }
.stub .label { width: 5.5rem }

.signature {
  padding: 0.3rem 0.5rem;
  border-left: 1.5px solid var(--ink);
  color: #55584c;
  font-size: 0.68rem;
}

@container (width < 42rem) {
  header { display: grid; grid-template-columns: minmax(0, 1fr) auto; row-gap: 0.6rem }
  .titles { grid-row: span 2 }
  .corner { grid-area: 1 / 2 }
  .corner, .stamp { justify-self: end }
}

@container (width < 30rem) {
  .sheet, .stub { padding-inline: 2.4rem 0.7rem }
  header { column-gap: 0.4rem }
  .number { font-size: 2rem }
  .stub-name { column-gap: 0.5rem }
  .stub-name .number { font-size: 1.4rem }
  .head-name { font-size: 1.4rem }
  .stamp { letter-spacing: 0.02em; padding-inline: 0.4rem }
  .time, .label, .words { padding-inline: 0.3rem }
  .time { width: 3.1rem }
  .label, .time + .label, .stub .label { width: 4.9rem }
}

@media print {
  .slip, .slip.revised { --paper: white }

  .slip {
    margin-bottom: 5mm;
    border: 1px solid var(--rule);
    break-inside: avoid;
    filter: none;
    print-color-adjust: exact;
  }

  .sheet, .stub { padding-block: 0.6rem; mask: none }
  .time, .label, .words { padding-block: 0.15rem }
  .stub-name { padding-block: 0.05rem }
  .flag { top: 0.15rem }
}
