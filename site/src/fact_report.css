.report { display: grid; grid-template-columns: minmax(0, 1fr); gap: .5rem; border-top: 3px solid var(--outcome); break-inside: avoid }
.report > header { margin: 0 }
h2 { flex: 1 1 14rem; font-size: 1.125rem }
p { max-width: none }
b { font-weight: 600 }

dl { display: grid; grid-template-columns: 1.1fr 3.2fr 1.3fr; gap: 1rem 2rem; margin: .5rem 0 0; padding-top: 1rem; border-top: 1px solid var(--border) }
dl > div { display: block }
dt { margin-bottom: .375rem; font-size: .8125rem; color: var(--muted-foreground) }
dd { margin: 0 }
strong { margin-inline-end: .25rem; font-size: 1.5rem; line-height: 1; color: var(--outcome) }
ul { margin: 0; padding: 0; list-style: none }

.need { margin-top: .5rem; padding-top: 1rem; border-top: 1px solid var(--border) }
.need > p { display: flex; align-items: start; justify-content: space-between; gap: .5rem }
.need > dl { grid-template-columns: 1.5fr 4fr; row-gap: .5rem; padding-top: 0; border-top: 0 }
.shared { grid-template-columns: minmax(0, 1fr) }
.shared small { display: inline }

details { border: 0 }
summary { justify-content: start; padding-block: .25rem; color: var(--primary-text) }
.carriers { display: grid; gap: .5rem; margin: 0; padding: 0; list-style: none }
.carriers li { display: grid; grid-template-columns: 3.5rem minmax(0, 1fr); margin: 0; font-variant-numeric: tabular-nums }

@media (width < 48rem) {
  dl, .need > dl { grid-template-columns: minmax(0, 1fr) }
}
