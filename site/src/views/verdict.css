.verdict { display: grid; gap: 0.5rem; justify-items: start; outline: none; scroll-margin: 0.75rem }
.mistake { display: flex; flex-wrap: wrap; gap: 0.25rem }
h4 { flex-basis: 100%; margin: 0; font-size: 0.9rem }
p { margin: 0 }

/* In a short window, the pictures could keep the score and the button from being seen together. */
@media (max-height: 42rem) {
  .mistake { order: 1 }
}
