.thread { display: flex; flex: 1; flex-direction: column; gap: .5rem; min-height: 6rem; padding: 1rem; overflow-y: auto }
.quiet { margin: auto; text-align: center }

.bubble {
  display: grid;
  gap: .375rem;
  align-self: start;
  max-width: min(85%, 32rem);
  padding: .5rem .75rem;
  border-radius: .75rem;
  background: var(--muted);
}

.bubble.mine { align-self: end; background: var(--primary-tint) }
.bubble small { justify-self: end; font-size: .75rem; line-height: 1; color: var(--muted-foreground) }

.carried {
  display: flex;
  gap: .375rem;
  padding: .25rem .5rem;
  border-inline-start: 3px solid var(--primary);
  border-radius: .25rem;
  background: var(--card);
  font-weight: 600;
}

.carried :global(svg) { flex: none; margin-top: .2em; color: var(--primary-text) }

.composer { gap: .625rem; max-width: none; padding: .75rem 1rem; border-top: 1px solid var(--border) }
.composer[hidden] { display: none }
fieldset { display: flex; flex-flow: row wrap; gap: .375rem; max-height: 28dvh; overflow-y: auto }
legend { margin-bottom: .375rem; font-size: .8125rem; font-weight: 400; color: var(--muted-foreground) }
label { padding: .25rem .625rem; border: 1px solid var(--border); border-radius: var(--radius); cursor: pointer }
label:has(:checked) { border-color: var(--primary); background: var(--primary-tint) }
.has { display: inline-block; padding-block: .0625rem; line-height: 1.35; vertical-align: baseline; white-space: normal }
.write { display: flex; align-items: end; gap: .5rem }
.write button { flex: none }
textarea { flex: 1; min-width: 0; min-height: 0; max-height: 8rem; resize: none }

@media (width < 62rem) {
  .thread { flex: none; max-height: 30dvh }
}
