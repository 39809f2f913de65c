.buttons { display: flex; gap: 2px }
.choice { display: grid; padding-block: 0.25rem }
