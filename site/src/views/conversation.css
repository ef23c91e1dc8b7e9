/* It's as tall as its tallest content usually is, so that the buttons below don't move. */
.conversation {
  --picture-size: 4rem;
  --portrait-size: 4rem;
  display: flex;
  flex-wrap: wrap;
  align-items: center;
  gap: 0.5rem 0.85rem;
  min-height: 6.5rem;
  padding: 0.5rem 0.85rem;
  outline: none;
}

p { margin: 0 }
.caption { flex: 1 1 12rem; font-size: 1.05rem; overflow-wrap: anywhere }

.prompt { flex: 1 1 12rem; overflow-wrap: anywhere }
.prompt b { font: italic 700 1.2em / 1 var(--font-words) }
.hint { margin-top: 0.15rem; color: var(--muted-foreground); font-size: 0.85rem }
.hint em { color: var(--foreground); font-style: normal }

.answers { display: flex; gap: 0.35rem; margin-left: auto }
.yes, .no { min-width: 3.75rem; color: var(--ink); font-weight: 700 }
.yes { background: #a9e6b0 }
.give { padding-block: 0.25rem; white-space: normal }
.no { background: #ffc4bd }
.yes:hover, .no:hover { filter: brightness(0.95) }

@media (max-width: 40rem) {
  .conversation { --picture-size: 3.25rem; --portrait-size: 3.25rem; min-height: 11rem; align-content: center }
  .answers { flex-basis: 100% }
  .answers button { flex: 1 }
  .answers .give + button { flex: none }
}
