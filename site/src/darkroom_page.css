.darkroom { max-width: 100rem }
.queues { display: grid; gap: 0.75rem; align-items: start; grid-template-columns: minmax(0, 1fr) }
@media (min-width: 44rem) { .queues { grid-template-columns: repeat(2, minmax(0, 1fr)) } }
@media (min-width: 78rem) { .queues { grid-template-columns: repeat(4, minmax(0, 1fr)) } }

/* A gloved hand gets the whole width of the card to press. */
.queues :global(.chore > button), .queues :global(.chore > .buttons) { flex-basis: 100% }
