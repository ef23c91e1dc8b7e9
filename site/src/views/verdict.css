.verdict { display: grid; gap: 0.5rem; justify-items: start; outline: none }
.mistake { display: flex; flex-wrap: wrap; gap: 0.25rem }
h4 { flex-basis: 100%; margin: 0; font-size: 0.9rem }
p { margin: 0 }
