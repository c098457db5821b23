.prepared > div { display: grid; gap: .25rem; flex: 1 1 18rem }
.plan b { font-weight: 600 }
.prepared { padding-block: .875rem }
