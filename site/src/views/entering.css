/* The eight dogs stand in two even rows. */
@media (min-width: 40.01rem) {
  .entrants :global(.choices) { grid-template-columns: repeat(4, minmax(0, 1fr)); }
  .entrants :global(.choice > .picture) { max-width: 9rem; }
}

/* On a phone, a long name makes the bar at the foot three lines tall. */
.entrants { --bar-room: 8rem; }
