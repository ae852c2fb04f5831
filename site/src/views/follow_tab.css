.chart { container-type: inline-size; display: grid; gap: 0.15rem; padding: 0.5rem 0.6rem 0.7rem }

.lane {
  display: grid;
  grid-template-columns: 6rem minmax(0, 1fr);
  align-items: center;
  gap: 0.2rem 0.5rem;
  width: 100%;
  padding: 0.3rem 0.6rem;
  border-radius: var(--radius);
  text-align: start;
}

.lane b { overflow: hidden; text-overflow: ellipsis; white-space: nowrap }
button.lane:hover { background: var(--muted) }
button.lane[aria-pressed="true"] { background: var(--selected) }

.track { position: relative; height: 1.7rem }
.axis { height: 1rem; color: var(--muted-foreground); font: 0.72rem var(--font-typed) }
.axis span { position: absolute; translate: -50% }

.leg {
  position: absolute;
  inset-block: 0;
  min-width: 3px;
  margin-inline: 1px;
  overflow: hidden;
  border-radius: 3px;
  font: 700 0.8rem/1.7rem var(--font-form);
  text-align: center;
  white-space: normal;
}

.leg:not(.gap) { background: color-mix(in srgb, var(--chart-1) 22%, var(--card)) }

[aria-pressed="true"] .leg:not(.gap) {
  background: var(--primary);
  color: var(--primary-foreground);
}

.leg.gap { color: var(--destructive) }

header {
  display: flex;
  flex-wrap: wrap;
  align-items: center;
  justify-content: space-between;
  gap: 0.5rem;
}

h2 { margin: 0; font: 700 1.5rem var(--font-heading) }
.badge { height: auto; white-space: normal }
ol { margin: 1rem 0 0; padding: 0; list-style: none }
li { display: grid; grid-template-columns: 4rem minmax(0, 1fr); margin: 0 }
time { font: 700 0.9rem/1rem var(--font-typed) }

/* The journey is drawn like a railway line, with a station at each handover. */
.stop {
  position: relative;
  padding: 0 0 1.2rem 1.2rem;
  border-left: 4px solid var(--chart-1);
  line-height: 1rem;
}

.stop::before {
  content: "";
  position: absolute;
  top: 0;
  left: -10px;
  box-sizing: border-box;
  width: 16px;
  height: 16px;
  border: 3px solid var(--chart-1);
  border-radius: 50%;
  background: var(--card);
}

.unheld .stop { border-left: 4px dotted var(--destructive) }
.unheld .stop::before { border-color: var(--destructive) }
li:last-child .stop { padding-bottom: 0; border-color: transparent }

.holder {
  display: flex;
  flex-wrap: wrap;
  align-items: center;
  gap: 0.25rem 0.75rem;
  margin-top: 0.35rem;
  color: var(--muted-foreground);
  line-height: 1.4;
}

@container (width < 28rem) {
  .lane { grid-template-columns: minmax(0, 1fr) }
}

/* A name that doesn't fit wraps out of sight, which leaves the leg with just its tooltip. */
.leg::before { content: ""; display: inline-block; width: 1px }
.leg span { display: inline-block; white-space: nowrap }
