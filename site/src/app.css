.app { display: flex; flex-direction: column; height: 100dvh }
main { flex: 1; min-height: 0 }

.workbench { display: flex; flex-direction: column; height: 100%; background: var(--desk) }

.view-tabs {
  flex: none;
  height: 2.75rem;
  margin: 0;
  padding-inline: var(--margin);
  background: var(--background);
}

.panel {
  position: relative;
  display: grid;
  flex: 1;
  grid-template-columns: minmax(0, 46rem);
  grid-auto-rows: max-content;
  justify-content: center;
  gap: 1rem;
  min-height: 0;
  margin: 0;
  padding: 1rem var(--margin) 3rem;
  overflow-y: auto;
}

.panel-plan { display: block; padding: 0 }

/* On paper there's nothing but slips, and none that fits on a sheet is split. */
.printout { display: none }

@media print {
  .app { display: none }
  .printout { display: block }
}
