.exercise {
  display: flex;
  align-items: center;
  justify-content: space-between;
  gap: 1rem;
  padding-block: .4rem;
  padding-inline: 3.5rem 1rem;
  border-radius: var(--radius);
  background:
    repeating-linear-gradient(135deg, var(--signal) 0 8px, var(--night) 8px 16px) left / 2.5rem 100% no-repeat,
    var(--night);
  color: #dbe6f5;
}

b { margin-inline-end: .5rem; letter-spacing: .12em; text-transform: uppercase; color: var(--signal) }
[role=timer] { flex: none; font-size: 1.25rem; font-weight: 600; font-variant-numeric: tabular-nums; color: white }
