.record { container-type: inline-size }
.slips :global(td:first-child) { min-width: 5rem; overflow-wrap: anywhere }

/* Beside the plan, five columns have to fit the narrowest pane. */
@media (width >= 1000px) {
  .slips :global(:is(th, td)) { padding-inline: 0.4rem }
  .slips :global(:is(th, th button)) { height: auto; white-space: normal }
  .slips :global(td:last-child) { min-width: 0 }
  .slips :global(.slip-status) { margin-inline: 0 }

  @container (width < 30rem) {
    .slips :global(:is(th, td)) { padding-inline: 0.2rem; font-size: 0.8rem }
    .slips :global(.slip-status) { height: auto; white-space: normal }
  }
}
