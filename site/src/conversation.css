.conversation {
  display: flex;
  flex-direction: column;
  min-height: 0;
  border: 1px solid var(--border);
  border-radius: var(--radius);
  background: var(--card);
}

.conversation > header { display: flex; align-items: center; gap: .625rem; padding: .625rem 1rem; border-bottom: 1px solid var(--border) }
.unchosen { display: grid; justify-items: center; gap: .5rem; margin: auto; padding: 2rem; color: var(--muted-foreground) }
.unchosen :global(svg) { width: 2rem; height: 2rem }

.thread { display: flex; flex: 1; flex-direction: column; gap: .5rem; min-height: 6rem; padding: 1rem; overflow-y: auto }
.quiet { margin: auto; text-align: center }

.bubble {
  position: relative;
  display: grid;
  gap: .375rem;
  align-self: start;
  max-width: min(85%, 32rem);
  padding: .5rem .75rem;
  border-radius: .75rem;
  background: var(--muted);
}

.bubble.mine { align-self: end; background: var(--primary-tint) }
.bubble small { justify-self: end; font-size: .75rem; line-height: 1; color: var(--muted-foreground) }

.carried {
  display: flex;
  gap: .375rem;
  padding: .25rem .5rem;
  border-inline-start: 3px solid var(--primary);
  border-radius: .25rem;
  background: var(--card);
  font-weight: 600;
}

.carried :global(svg) { flex: none; margin-top: .2em; color: var(--primary-text) }
