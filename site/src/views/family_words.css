h2 { margin: 0 0 0.25rem; font: italic 700 1.3rem var(--font-words) }
dl { display: block; margin: 0 }

.shared-word {
  display: grid;
  grid-template-columns: 6rem minmax(0, 1fr);
  gap: 0.25rem 0.75rem;
  padding-block: 0.5rem;
  border-top: 1px solid var(--edge);
}

dt { color: var(--foreground); font: italic 700 1.2rem var(--font-words); overflow-wrap: anywhere }
dd { grid-column: 2; display: flex; flex-wrap: wrap; align-items: center; gap: 0 0.5rem; margin: 0 }
.faces { --portrait-size: 2.1rem; display: flex; flex-wrap: wrap }
