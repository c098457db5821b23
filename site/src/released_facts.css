.released, .need { display: grid; grid-template-columns: minmax(0, 1fr); gap: .5rem }
.released { gap: .75rem; padding-block: .875rem }
header { display: flex; align-items: center; justify-content: space-between; gap: 1rem }
.allowance { height: .375rem; border-radius: 1rem; background: var(--muted); overflow: hidden }
.allowance div { height: 100%; background: var(--outcome); transition: width .5s linear }
b { font-weight: 600 }
