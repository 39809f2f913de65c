.shortfall { display: grid; gap: 0.5rem }

h3 {
  display: flex;
  align-items: baseline;
  justify-content: space-between;
  gap: 0.5rem;
  font-size: 0.95rem;
}

h3 small { color: var(--muted-foreground); font-weight: 400 }

.waiting { margin: 0 0 0.4rem; font-size: 0.85rem }
h3:has(+ .waiting) { margin-bottom: 0 }

.still-short {
  padding: 0.65rem;
  border: 1px dashed var(--destructive);
  border-radius: var(--radius);
  font-size: 0.85rem;
}

.still-short strong { color: var(--destructive) }
