.album { display: grid; gap: 0.9rem }
.album > button { justify-self: end }
p, li { margin: 0 }

.pets {
  display: grid;
  grid-template-columns: repeat(auto-fill, minmax(6.5rem, 1fr));
  gap: 0.5rem;
  margin: 0;
  padding: 0;
  list-style: none;
}

.pet-button {
  --portrait-size: 5rem;
  display: grid;
  justify-items: center;
  gap: 0;
  width: 100%;
  padding: 0.5rem 0.25rem;
  border: 2px solid var(--edge);
  border-radius: 1rem;
  background: var(--sheet);
}

.pet-button:hover, .pet-button[aria-pressed="true"] { border-color: var(--primary) }
.pet-button small { color: var(--muted-foreground); text-align: center; text-wrap: balance }

.nest {
  display: flex;
  flex-wrap: wrap;
  align-items: center;
  gap: 0.5rem 0.75rem;
  padding: 0.75rem;
  border: 2px dashed var(--edge);
  border-radius: 1rem;
}

.nest svg { width: 2.75rem }
.nest p { flex: 1 1 10rem }
