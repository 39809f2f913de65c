.portrait { display: grid; grid-template-columns: auto minmax(0, 1fr); gap: 1.5rem }
.enlarged { font-size: 2.4rem }
.facts { display: block; margin: 0 }
.steps { grid-column: 1 / -1 }

/* The look would cut off a long name in the history, and the time after it. */
small { white-space: normal }
