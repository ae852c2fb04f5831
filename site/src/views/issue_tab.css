.summary, .row { --gap: 0.6rem }
h2 { margin: 0; font: 700 1.5rem var(--font-heading) }
p { margin: 0 }
.segmented { justify-self: start }
