.periods { margin-top: 0.6rem }
.periods :global(:is(th, td)) { height: auto; padding-block: 0.2rem; white-space: normal }
.periods :global(td:first-child) { overflow-wrap: anywhere }
.periods :global(:is(th, td):not(:first-child)) { padding-inline-start: 0 }

/* Many periods scroll, so that the streams stay on the first screen. */
@media screen {
  .periods { max-height: 9.5rem }
}
