.stage { position: relative; container-type: inline-size; user-select: none }
.stage > svg { display: block; width: 100% }

.pickable { cursor: pointer; outline: none }
.halo { fill: transparent; stroke-width: 3.5; stroke-linecap: round; transition: fill 0.15s }
.pickable:hover .halo { fill: #ffffff90 }
.pickable[aria-pressed="true"] .halo { fill: #ffffffd0; stroke: #8b4fd1; stroke-dasharray: 9 8 }
.lift { transition: translate 0.15s, opacity 0.2s }
.pickable:hover .lift { translate: 0 -4px }
.faded { opacity: 0.15 }

.pet, .bubble { pointer-events: none }
.baby { scale: 0.72 }
.held { translate: 0 -82px; filter: drop-shadow(0 0 2px white) drop-shadow(0 0 7px white) }
.held-eat { translate: -34px 4px; rotate: 14deg }

.bubble {
  position: absolute;
  width: max-content;
  min-width: 2.5em;
  max-width: 42%;
  margin: 0;
  padding: 0.15em 0.7em 0.2em;
  border: 2px solid var(--ink);
  border-radius: 0.9em;
  color: var(--ink);
  background: white;
  font: italic 700 max(0.9rem, 3cqi) / 1.25 var(--font-words);
  text-align: center;
  overflow-wrap: anywhere;
}

.heard { color: white; background: var(--ink) }
.said { bottom: 5.5%; left: 56%; border-bottom-left-radius: 0.1em }

.tail {
  position: absolute;
  bottom: -0.3em;
  width: 0.55em;
  height: 0.55em;
  background: inherit;
  translate: -50% 0;
  rotate: 45deg;
}

@media (prefers-reduced-motion: no-preference) {
  .pet { transition: translate 0.6s ease-in-out, scale 0.6s }
  .held-play { animation: toss 0.26s ease-out infinite alternate }
  .bubble { animation: pop 0.2s ease-out }
}

@keyframes toss { to { translate: 0 -116px; rotate: 10deg } }
@keyframes pop { from { scale: 0.6; opacity: 0 } }
