@import "stet/look";

/* This is the violet of photo emulsion. The build works out the page's colors from it. */
@palette { color: #6d3fc8; gray: warm }

.logo { width: 1.6em; height: 1.6em }
.me { display: flex; align-items: center; gap: 0.5rem; color: inherit; text-decoration: none }

/* Signing in */
.doorstep { max-width: 27rem; padding-top: 12vh }
.wordmark { display: flex; align-items: center; gap: 0.6rem; font-size: 1.25rem; font-weight: 700 }
.signed-out { visibility: hidden }
.sign-in-again { width: 26rem; border: 0; background: none; box-shadow: none }
.sign-in-again[open] { display: grid; gap: 1rem }
.sign-in-again > .row { order: -1 }
.sign-in-again::backdrop { background: var(--background) }

/* A page's main column, and a narrower one beside it */
.with-aside { display: grid; gap: 2rem; align-items: start; grid-template-columns: minmax(0, 1fr) }
@media (min-width: 60rem) { .with-aside { grid-template-columns: minmax(0, 1fr) 21rem } }

.field-pair { display: grid; gap: 1rem; align-items: start; grid-template-columns: repeat(2, minmax(0, 1fr)) }
