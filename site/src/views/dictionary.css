.entries { display: grid; gap: 0.6rem; margin: 0; padding: 0; list-style: none }

.entry {
  position: relative;
  margin: 0;
  padding: 0.6rem 0.85rem 0.8rem;
  border: 2px solid var(--edge);
  border-radius: 1rem;
  background: var(--sheet);
}

.entry header { display: flex; flex-wrap: wrap; align-items: baseline; gap: 0 0.5rem }
.entry h3 { margin: 0 auto 0 0; font: italic 700 1.5rem var(--font-words); overflow-wrap: anywhere }
.entry:hover { border-color: var(--primary) }
.entry h3 button { font: inherit; white-space: normal }

/* The word's button stretches over its whole card. */
.entry h3 button::after { content: ""; position: absolute; inset: 0; cursor: pointer }

.grounds { margin: 0.4rem 0 0; color: var(--primary-text); font-size: 0.85rem }
.guess { margin: 0 0 0.5rem }
.pictures { --picture-size: 3.1rem; display: flex; flex-wrap: wrap; gap: 0.25rem }
.legend { margin: 0.75rem 0.25rem 0; color: var(--muted-foreground); font-size: 0.85rem }

.no-words { display: flex; align-items: center; gap: 0.85rem; padding: 0.5rem 0.25rem }
.no-words p { margin: 0 }

.blank {
  flex: none;
  width: 3.5rem;
  border-radius: 0.8rem;
  color: var(--muted-foreground);
  background: var(--edge);
  font: italic 700 2rem / 3.5rem var(--font-words);
  text-align: center;
}
