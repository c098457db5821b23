.thread { display: flex; flex: 1; flex-direction: column; gap: .5rem; min-height: 6rem; padding: 1rem; overflow-y: auto }
.quiet { margin: auto; text-align: center }

.bubble {
  position: relative;
  display: grid;
  gap: .375rem;
  align-self: start;
  max-width: min(85%, 32rem);
  padding: .5rem .75rem;
  border-radius: .75rem;
  background: var(--muted);
}

.bubble.mine { align-self: end; background: var(--primary-tint) }
.bubble small { justify-self: end; font-size: .75rem; line-height: 1; color: var(--muted-foreground) }

/* A message isn't in sight while only its edge shows. */
.middle { position: absolute; inset: 1.5rem 0; pointer-events: none }

.carried {
  display: flex;
  gap: .375rem;
  padding: .25rem .5rem;
  border-inline-start: 3px solid var(--primary);
  border-radius: .25rem;
  background: var(--card);
  font-weight: 600;
}

.carried :global(svg) { flex: none; margin-top: .2em; color: var(--primary-text) }

.composer { gap: .625rem; max-width: none; padding: .75rem 1rem; border-top: 1px solid var(--border) }
.composer[hidden] { display: none }

/* Its size doesn't follow what's in it, so a new fact moves nothing. The fieldset can't be what
   scrolls, since Chromium sends that back to its top when it gets a new child. */
.boxes {
  display: grid;
  grid-auto-rows: max-content;
  gap: .375rem;
  height: max(19svh, 5rem);
  overflow-y: auto;
  scrollbar-gutter: stable;

  /* A shadow along the bottom says that there's more, and is covered once it's scrolled to its end. */
  background:
    linear-gradient(transparent, var(--card) 50%) bottom / 100% 1.5rem no-repeat local,
    linear-gradient(transparent, var(--border)) bottom / 100% .5rem no-repeat;
}

legend { margin-bottom: .375rem; font-size: .8125rem; font-weight: 400; color: var(--muted-foreground) }
label { padding: .25rem .625rem; border: 1px solid var(--border); border-radius: var(--radius); cursor: pointer }
label:has(:checked) { border-color: var(--primary); background: var(--primary-tint) }
.has, .spare { display: inline-block; padding-block: .0625rem; line-height: 1.35; vertical-align: baseline; white-space: normal }
.spare { visibility: hidden }
.spare::before { content: attr(data-mark) }
.write { display: flex; align-items: end; gap: .5rem }
.write button { flex: none }
textarea { flex: 1; min-width: 0; min-height: 0; max-height: 8rem; resize: none }

@media (width < 62rem) {
  /* If a message made it taller, the tick boxes would move down. */
  .thread { flex: none; height: 28svh }
}
