.talk-bar {
  display: flex;
  flex-flow: row wrap;
  align-items: center;
  gap: 0.5rem;
  max-width: none;
  padding: 0.75rem;
  border-top: 2px solid var(--edge);
}

.phrase { position: relative; flex: 3 1 9rem }
.phrase input { width: 100%; padding-right: 2.25rem; font: italic 600 1.15rem var(--font-words) }
.phrase input::placeholder { font-weight: 400 }
.phrase input:placeholder-shown { padding-right: 0 }
.phrase button { position: absolute; top: 50%; right: 0.25rem; translate: 0 -50% }

select { flex: 1 1 10.5rem; width: auto; min-width: 0 }
.verbs { display: flex; flex: 1 1 auto; gap: 0.35rem }
.verbs button { flex: 1; padding-inline: 0.6rem }

.try-outs { display: flex; flex: 1 1 100%; flex-wrap: wrap; align-items: center; justify-content: end; gap: 0.35rem }
.try-outs p { margin: 0 0.35rem 0 0 }

@media (max-width: 40rem) {
  .try-outs p { flex-basis: 100% }
  .try-outs > :global(button) { flex: 1 }
}
