.timeline, .key {
  --waiting: color-mix(in oklab, var(--primary-text) 45%, var(--card));
  --held: light-dark(#e8775f, #c8503b);
  --over: color-mix(in oklab, var(--foreground) 9%, transparent);
  print-color-adjust: exact;
}

.timeline { display: grid; grid-template-columns: min(10rem, 30%) minmax(0, 1fr); gap: 1rem; margin: .5rem 0 0; direction: ltr }

/* These sizes are timeline.stet's margin and lane_height. */
.lanes { margin: 0; padding: 22px 0 0; list-style: none }
.lanes li { display: grid; grid-template-columns: minmax(0, 1fr); align-content: center; height: 32px; margin: 0 }
.lanes li > * { overflow: hidden; line-height: 1.15; text-overflow: ellipsis; white-space: nowrap }
.lanes small { font-size: 12px; font-weight: 400; color: var(--muted-foreground) }
.needs { font-weight: 700; color: var(--outcome) }

svg { overflow: visible }
.timeline > svg { width: 100% }
text { font-size: 12px; text-anchor: middle; fill: var(--muted-foreground) }
.due { font-weight: 600; fill: var(--foreground) }
.goal { fill: color-mix(in oklab, var(--outcome) 9%, transparent) }
rect.over { fill: var(--over) }
.tick { stroke: var(--border) }
.deadline { stroke: var(--foreground); stroke-dasharray: 4 3 }
.deadline.own { stroke-width: 2; stroke-dasharray: 5 2 }
.due-later { fill: none; stroke: var(--foreground); stroke-width: 2; stroke-linecap: round; stroke-linejoin: round }
.bar { stroke: var(--waiting); stroke-width: 10; stroke-linecap: round }
.bar.held { stroke: var(--held) }
.arrival { fill: var(--outcome) }
.arrow { color: var(--muted-foreground) }
.arrow circle { fill: currentColor }
.arrow path { fill: none; stroke: currentColor; stroke-linecap: round; stroke-linejoin: round }
.on-route { color: var(--primary-text); stroke-width: 2.5 }

.key { display: flex; flex-wrap: wrap; gap: .25rem 1.25rem; margin: 0; padding: 0; list-style: none; font-size: .8125rem; color: var(--muted-foreground) }
.key li { display: flex; align-items: center; gap: .375rem; margin: 0 }
i { width: 1.25rem; height: .625rem; border-radius: 1rem }
i.waiting { background: var(--waiting) }
i.held { background: var(--held) }
i.taken { width: 3px; height: 1rem; background: var(--primary-text) }
i.aside { width: 1px; height: 1rem; background: var(--muted-foreground) }
i.deadline { width: 0; height: 1rem; border-left: 2px dashed var(--foreground); border-radius: 0 }
i.over { height: 1rem; border-radius: 0; background: var(--over) }
