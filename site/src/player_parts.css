.who { flex: 1; min-width: 0; line-height: 1.3; text-align: start }
.who b { font-weight: 600 }
.who small { display: block; color: var(--muted-foreground) }
