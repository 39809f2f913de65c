.ink-row {
  display: grid;
  grid-template-columns: minmax(0, 1fr) 2.75rem 6rem 2rem;
  gap: 0.25rem 0.5rem;
  align-items: start;
}

.ink-row :global(input) { width: 100% }
.ink-row small { grid-column: 1 / -1 }
.add-ink { justify-self: start }
