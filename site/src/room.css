.room {
  display: grid;
  grid-template: auto auto minmax(0, 1fr) / 14rem minmax(0, 1fr) 18rem;
  gap: .75rem 1rem;
  width: 100%;
  max-width: 73rem;
  height: calc(100dvh - var(--look-bars));
  min-height: 34rem;
  margin-inline: auto;
  padding: 1rem;
}

.room > :global(.exercise), .room > header { grid-column: 1 / -1 }
.room > header { display: flex; flex-wrap: wrap; align-items: baseline; gap: 0 1rem }
.room > header > button { margin-inline-start: auto; align-self: center }
h1 { font-size: 1.25rem }
.room > header b { font-weight: 600; color: var(--foreground) }
aside { overflow-y: auto }

/* Rows of `auto` would be squeezed to fit the list, and it wouldn't scroll. */
.colleagues { display: grid; grid-auto-rows: max-content; gap: .125rem; overflow-y: auto }
.colleagues button { position: relative; display: flex; align-items: start; gap: .625rem; padding: .5rem; border-radius: var(--radius) }
.colleagues button:hover { background: var(--muted) }
.colleagues button[aria-current] { background: var(--primary-tint) }

/* composer.css keeps a place for this beside the name. */
.unread {
  position: absolute;
  inset-inline-end: .25rem;
  min-width: 1.25rem;
  padding-inline: .25rem;
  border-radius: 1rem;
  background: var(--signal);
  color: var(--night);
  font-size: .75rem;
  font-weight: 700;
  line-height: 1.125rem;
  text-align: center;
}

@media (width < 62rem) {
  .room { grid-template: none / minmax(0, 1fr); height: auto; min-height: 0 }
  .colleagues { grid-template-columns: repeat(auto-fill, minmax(10rem, 1fr)); gap: .25rem }
  .colleagues button { padding-block: .25rem; border: 1px solid var(--border) }
  .colleagues :global(.avatar) { display: none }
}
