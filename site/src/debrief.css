.stats dd:first-of-type { color: var(--outcome, inherit) }
.unreleased ul { margin: 0 }
