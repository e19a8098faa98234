.own-goal { display: block; white-space: normal }
.all-needs { margin: 0; text-align: end }
.badge { height: auto; white-space: normal }

/* This makes room for the average's column. A phone's cards keep their padding, which has their labels. */
@media (width >= 50rem) {
  .tight :global(:is(th, td):not(:first-child)) { padding-inline-start: 0 }
  .tight :global(:is(th, td):not(:last-child)) { padding-inline-end: 0.15rem }
}
