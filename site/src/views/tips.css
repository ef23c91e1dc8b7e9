.tips { margin-top: 0.9rem; padding: 1rem 1.25rem; border: 2px dashed var(--edge); border-radius: 1rem }
h2 { margin: 0; font: italic 700 1.3rem var(--font-words) }
ol { display: grid; gap: 0.4rem; margin: 0.6rem 0; padding-left: 1.4rem }
li { margin: 0 }
p { margin: 0; color: var(--muted-foreground) }
