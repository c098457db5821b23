.stats dd:first-of-type { color: var(--outcome, inherit) }
.unreleased ul { margin: 0 }
.stats > div { padding-top: 0; border-top: 0 }
