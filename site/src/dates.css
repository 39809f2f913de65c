.leaf {
  display: grid;
  flex: none;
  min-width: 4rem;
  padding: 0.3rem 0.4rem;
  border-radius: var(--radius);
  border: 1px solid var(--border);
  background: var(--card);
  line-height: 1.25;
  text-align: center;
}

.leaf small {
  color: var(--muted-foreground);
  font-size: 0.72rem;
  letter-spacing: 0.06em;
  text-transform: uppercase;
}

.due { white-space: nowrap }
.late { color: var(--destructive); font-weight: 600 }
