.examples { --gap: .375rem }
.examples small { flex-basis: 100% }

.need { display: grid; grid-template-columns: minmax(0, 1fr) 10rem auto; align-items: start; gap: .5rem }
.need > button { margin-top: 1.625rem }

@media (width < 32rem) {
  .need { grid-template-columns: minmax(0, 1fr) auto; padding-top: .75rem; border-top: 1px solid var(--border) }
  .need > button { grid-area: 1 / 2 }
}
