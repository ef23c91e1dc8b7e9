.note-form { display: grid; gap: 0.6rem; justify-items: stretch; width: 100%; max-width: none; outline: none }
.row { --gap: 0.35rem 0.5rem }
.row p { flex: 1; margin: 0; font-size: 0.9rem }
#note-score { scroll-margin: 0.75rem }
fieldset { min-width: 0; margin: 0; padding: 0; border: 0 }

.things { --picture-size: 100%; display: grid; grid-template-columns: repeat(8, minmax(0, 1fr)); gap: 0.3rem }
.things label { position: relative; display: flex; aspect-ratio: 1; margin: 0; border: 3px solid transparent; border-radius: 26%; cursor: pointer }
.things label:has(:checked) { border-color: var(--primary) }
.things label:has(:focus-visible) { outline: 2px solid var(--foreground) }
.things input { position: absolute; top: -2px; left: -2px; margin: 0 }
.things input:not(:checked) { background: white }

.doings { display: flex; flex-flow: row wrap; gap: 0.35rem 1rem }
.doings label { margin: 0; padding-block: 0.25rem }

/* Each row is then one room of the house. */
@media (max-width: 34rem) {
  .things { grid-template-columns: repeat(6, minmax(0, 1fr)); gap: 0.15rem }
}
