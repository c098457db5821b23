.tiles { display: grid; grid-template-columns: repeat(auto-fill, minmax(min(19rem, 100%), 1fr)); gap: 1rem }
.drill { display: grid; gap: .25rem; color: inherit; text-decoration: none }
.drill:hover { border-color: var(--primary) }
.drill .status { margin-top: .75rem; align-self: end }
.is-running { border-inline-start: 4px solid var(--signal) }
section { display: grid; gap: .75rem; padding-top: 0; border-top: 0 }
h3 { font-size: 1.125rem }
