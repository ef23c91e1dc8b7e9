/* It's as tall as its tallest content usually is, so that the buttons below don't move. */
.conversation {
  --picture-size: 4rem;
  --portrait-size: 4rem;
  display: flex;
  flex-wrap: wrap;
  align-items: center;
  gap: 0.5rem 0.85rem;
  min-height: 6.5rem;
  padding: 0.5rem 0.85rem;
  outline: none;
}

p { margin: 0 }
.caption { flex: 1 1 12rem; font-size: 1.05rem; overflow-wrap: anywhere }
