.buttons { display: flex; gap: 2px }
.buttons > .take { flex: 1 }
.buttons > .icon { min-width: 2.25rem }
.choice { display: grid; padding-block: 0.25rem; white-space: normal }
