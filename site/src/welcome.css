.welcome { display: grid; grid-template-columns: 1.1fr 1fr; align-items: center; min-height: 100dvh; padding: 0 }

.pitch {
  display: grid;
  align-self: stretch;
  align-content: center;
  gap: 1.5rem;
  padding: clamp(1.5rem, 6vw, 5rem);
  background: var(--night);
  color: #dbe6f5;
}

.name { font-weight: 600; letter-spacing: .12em; text-transform: uppercase; color: var(--signal) }
.lead { max-width: 30rem; font-size: clamp(1.3rem, 2.6vw, 2rem); font-weight: 600; line-height: 1.25; color: white }
svg { width: 100%; max-width: 30rem; fill: none; stroke: var(--signal); stroke-width: 1.5; stroke-linejoin: round }
ol { display: grid; gap: .5rem; margin: 0; padding-inline-start: 1.25rem }
b { color: white }

@media (width < 48rem) {
  .welcome { grid-template-columns: 1fr; align-content: start; gap: 1.5rem; padding-bottom: 1.5rem }
  .pitch { gap: .75rem }
  ol { display: none }
}
