.route { display: flex; flex-wrap: wrap; gap: .375rem; margin: 0; padding: 0; list-style: none }
li { display: flex; align-items: center; gap: .375rem; margin: 0 }
.stop { padding: .125rem .625rem; border-radius: 1rem; background: var(--primary-tint); font-weight: 600 }
.leg { font-size: .8125rem; font-variant-numeric: tabular-nums; white-space: nowrap; color: var(--muted-foreground) }
.leg::after { content: " →" / "" }
