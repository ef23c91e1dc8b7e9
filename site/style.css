@import "stet/look";

@palette { color: #8b4fd1 }

:root {
  --ink: #3d2c45;
  --paper: light-dark(#fdf6ea, #201a27);
  --sheet: light-dark(#fffdf9, #2c2435);
  --edge: light-dark(#e9dbc4, #463a52);
  --radius: 0.75rem;
  --font-sans: ui-rounded, "Nunito", "Quicksand", "Trebuchet MS", system-ui, sans-serif;
  --font-words: "Iowan Old Style", "Palatino Linotype", Georgia, serif;
}

html, body { background: var(--paper) }

/* Only buttons get this color, since it suits their text but not everything else in the palette. */
button { --secondary: light-dark(#f4ead9, #463a52) }

/* The house is as wide as it can be while the controls under it stay on the screen. */
.home {
  display: grid;
  grid-template-columns: minmax(0, max(40rem, (100dvh - 18rem) * 1000 / 680)) minmax(21rem, 30rem);
  justify-content: center;
  gap: 0.6rem 1.25rem;
  padding: 0.75rem 1.25rem 1rem;
}

.home > header { grid-column: 1 / -1; display: flex; flex-wrap: wrap; align-items: baseline; gap: 0 1rem }
.home > .alert { grid-column: 1 / -1 }
.home > header h1 { margin: 0; font: italic 700 1.7rem var(--font-words) }
.home > header p { margin: 0; color: var(--muted-foreground) }

.play {
  align-self: start;
  overflow: hidden;
  border: 2px solid var(--edge);
  border-radius: 1.25rem;
  background: var(--sheet);
}

aside [role="tablist"] { margin-bottom: 0.75rem; font-size: 1.05rem }

/* The house stays in view while a long dictionary scrolls past it. */
@media (min-width: 60.01rem) and (min-height: 44rem) {
  .play { position: sticky; top: 0.5rem }
}

@media (max-width: 60rem) {
  .home { grid-template-columns: minmax(0, 1fr); padding-inline: 0.5rem }
}
