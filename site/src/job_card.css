.job { display: grid; gap: 1rem; padding: 1rem; break-inside: avoid }

.job.ready {
  border-color: var(--success);
  background: color-mix(in oklab, var(--success) 7%, var(--card));
}

h3, p, .heading { margin: 0 }

.heading { display: flex; flex-wrap: wrap; align-items: center; gap: 0.6rem 0.85rem }
.names { flex: 1 1 12rem; min-width: 0 }
h3 { font-size: 1.1rem }
h3 a { color: inherit; text-decoration: none }
h3 a:hover { text-decoration: underline }

.colors {
  display: grid;
  grid-template-columns: repeat(auto-fill, minmax(9rem, 1fr));
  gap: 0.85rem;
  margin: 0;
  padding: 0;
  list-style: none;
}

.colors li { display: flex; align-items: center; gap: 0.6rem; margin: 0 }
.colors p { font-size: 0.82rem; line-height: 1.3 }
.colors .ink { font-size: 0.9rem; font-weight: 600 }

.progress { font-weight: 500 }
.progress.ready { color: var(--success) }
.progress.to_wash { color: var(--warning) }
.progress.missing { color: var(--destructive) }
