.facts { --gap: .75rem; align-content: start }

.known {
  display: grid;
  justify-items: start;
  gap: .375rem;
  padding: .75rem;
  border: 1px solid var(--border);
  border-inline-start: 4px solid var(--primary);
  border-radius: var(--radius);
  background: var(--card);
}

small { font-variant-numeric: tabular-nums }

/* On one line, a long name would make the cards scroll sideways. */
.status { white-space: normal }
