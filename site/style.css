@import "stet/look";

/* This is the violet of photo emulsion. The build works out the page's colors from it. */
@palette { color: #6d3fc8; gray: warm }

/* The board is read from a few steps away. */
:root { --font-size: 15px }

/* A name may be one long word, such as a file's. */
body { overflow-wrap: anywhere }

.logo { width: 1.6em; height: 1.6em }
.me { display: flex; align-items: center; gap: 0.5rem; color: inherit; text-decoration: none }
.my-name { max-width: 10rem; overflow: hidden; text-overflow: ellipsis; white-space: nowrap }

/* A tablet's bar needs its room for the links, which a phone has at the bottom. */
@media (max-width: 66rem) { .my-name { display: none } }
@media (min-width: 36rem) and (max-width: 58rem) { .brand-name { display: none } }

/* Signing in */
.doorstep { max-width: 27rem; padding-top: 12vh }
.wordmark { display: flex; align-items: center; gap: 0.6rem; font-size: 1.25rem; font-weight: 700 }
.signed-out { visibility: hidden }
.sign-in-again { width: 26rem; border: 0; background: none; box-shadow: none }
.sign-in-again[open] { display: grid; gap: 1rem }
.sign-in-again > .row { order: -1 }
.sign-in-again::backdrop { background: var(--background) }

/* A page's main column, and a narrower one beside it */
.with-aside { display: grid; gap: 2rem; align-items: start; grid-template-columns: minmax(0, 1fr) }
@media (min-width: 60rem) { .with-aside { grid-template-columns: minmax(0, 1fr) 23rem } }

.field-pair {
  display: grid;
  gap: 1rem;
  align-items: start;
  grid-template-columns: repeat(2, minmax(0, 1fr));
}

.roomy { --gap: 2rem }
.roomy > * { --gap: 0.75rem }
.notes { white-space: pre-wrap }

/* A list of chores, each of which is a screen, what it's for, and a button */
.panel {
  display: grid;
  gap: 0.75rem;
  align-content: start;
  padding: 1rem;
  border: 0;
  border-radius: calc(var(--radius) * 1.5);
  background: var(--muted);
}

.panel > * { margin-block: 0 }
.panel h2 { display: flex; align-items: center; gap: 0.5rem }
.panel h2 .badge { margin-inline-start: auto; background: var(--card) }

.chore {
  display: flex;
  flex-wrap: wrap;
  align-items: center;
  gap: 0.5rem 0.7rem;
  padding: 0.65rem;
  border-radius: var(--radius);
  background: var(--card);
  break-inside: avoid;
}

.chore button:not([role=menuitem]) {
  min-height: 2.25rem;
  background: var(--selected);
  color: var(--primary-text);
  font-weight: 600;
}

.chore button:not([role=menuitem]):hover {
  background: var(--primary);
  color: var(--primary-foreground);
}

.destination { flex: 1 1 8rem; min-width: 0; line-height: 1.35 }
.destination a { color: inherit; font-weight: 600; text-decoration: none }
.destination a:hover { text-decoration: underline }
.destination p { font-size: 0.82rem }
.destination p a { text-decoration: underline }

main > .stats { margin-bottom: 2rem }
@media (min-width: 44rem) { main > .stats { grid-template-columns: repeat(4, 1fr); gap: 1rem } }
@media (min-width: 44rem) { main > .tally { grid-template-columns: repeat(5, 1fr) } }
main.narrow { max-width: 37rem }
form > p { margin-block: 0 }
.unsaved { width: min(100% - 2rem, 37rem); margin-inline: auto }
.unsaved:has(a, button) { margin-top: 1.5rem }

.facts dt { color: var(--muted-foreground); font-size: 0.85rem }
.facts dd { margin: 0.1rem 0 0 }
.facts dd + dt { margin-top: 0.9rem }
