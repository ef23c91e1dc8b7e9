.word-page { width: min(36rem, 100vw - 1rem); max-width: none; background: var(--sheet) }

header { display: flex; align-items: center; justify-content: space-between; margin: 0 }
h2 { margin: 0; font: italic 700 2.2rem var(--font-words); overflow-wrap: anywhere }
h3 { margin: 0; color: var(--muted-foreground); font-size: 0.8rem; letter-spacing: 0.06em; text-transform: uppercase }
section, form { display: grid; gap: 0.5rem; justify-items: start }
section > button { white-space: normal; overflow-wrap: anywhere }
form { grid-template-columns: minmax(0, 1fr) }
.rename { display: flex; gap: 0.5rem; max-width: 100% }
.rename input { min-width: 0 }
p, li { margin: 0 }
.belief { font-size: 1.1rem }

.occasions, .rivals { display: flex; gap: 0.35rem; width: 100%; margin: 0; padding: 0; list-style: none; outline: none }
.rivals { flex-wrap: wrap }
.occasions { flex-direction: column }
.occasions li { position: relative; display: flex; align-items: center; gap: 0.7rem }
.occasions p { flex: 1; overflow-wrap: anywhere }
.occasions small { display: block }

.denied::before {
  content: "";
  position: absolute;
  left: 0;
  width: 2.75rem;
  border-top: 3px solid #d8332a;
  rotate: -45deg;
}
