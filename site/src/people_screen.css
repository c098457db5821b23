li > div { flex: 1 1 13rem }
li > .row { --gap: .25rem; margin-inline-start: auto }
