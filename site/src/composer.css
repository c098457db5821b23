.composer { gap: .625rem; max-width: none; padding: .75rem 1rem; border-top: 1px solid var(--border) }
.composer[hidden] { display: none }

.boxes {
  display: grid;
  grid-auto-rows: max-content;
  gap: .375rem;

  /* A shadow along the bottom says that there's more, and is covered once it's scrolled to its end.
     The cover can't reach into the scroll bar's gutter, so the shadow stops short of that. */
  background:
    linear-gradient(transparent, var(--card) 50%) bottom / 100% 1.5rem no-repeat local,
    linear-gradient(transparent, var(--border)) left bottom / calc(100% - 1.25rem) .5rem no-repeat;
}

legend { margin-bottom: .375rem; font-size: .8125rem; font-weight: 400; color: var(--muted-foreground) }
label { padding: .25rem .625rem; border: 1px solid var(--border); border-radius: var(--radius); cursor: pointer }
label:has(:checked) { border-color: var(--primary); background: var(--primary-tint) }
.has-this, .has-this-placeholder { display: inline-block; padding-block: .0625rem; line-height: 1.35; vertical-align: baseline; white-space: normal }
.write { display: flex; align-items: end; gap: .5rem }
.write button { flex: none }
textarea { flex: 1; min-width: 0; min-height: 0; max-height: 8rem; resize: none }

/* ## Keeping the boxes still
   Nothing above or among them may change its size when a fact or a message arrives. The rules for
   that are all here, even those for other views of the room. src/boxes.tests measures it. */

/* The list's size doesn't follow what's in it. The fieldset can't be what scrolls, since Chromium
   sends that back to its top when it gets a new child. */
.boxes { height: max(19svh, 5rem); overflow-y: auto; scrollbar-gutter: stable }

/* A row is as large without "Bo has this" as with it. */
.has-this-placeholder { visibility: hidden }
.has-this-placeholder::before { content: attr(data-words) }

/* A colleague's name leaves room for the largest unread count, which is drawn over that. */
:global(.colleagues .who)::before { content: ""; float: inline-end; width: 2.25rem; height: 1px }

/* In a narrow window, the room's parts are stacked. */
@media (width < 62rem) {
  /* A message doesn't make the conversation taller. */
  :global(.room .conversation > .thread) { flex: none; height: 28svh }

  /* A fact's card makes the page longer, and mustn't bring a scroll bar. */
  :global(html:has(.room)) { scrollbar-gutter: stable }
}

/* On a phone, a new fact's notice would cover the boxes if it were at the bottom. */
@media (width < 48rem) {
  :global(.shell:has(> .room) ~ * .toasts) { --toasts-inset: 3rem 1rem auto auto }
}
