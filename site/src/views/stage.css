.stage { position: relative; container-type: inline-size; user-select: none }
.stage > svg { display: block; width: 100% }

.pickable { cursor: pointer; outline: none }
.halo { fill: transparent; stroke-width: 3.5; stroke-linecap: round; transition: fill 0.15s }
.pickable:hover .halo { fill: #ffffff90 }
.pickable[aria-pressed="true"] .halo { fill: #ffffffd0; stroke: #8b4fd1; stroke-dasharray: 9 8 }
.lift { transition: translate 0.15s, opacity 0.2s }
.pickable:hover .lift { translate: 0 -4px }
.faded { opacity: 0.15 }

.pet, .bubble { pointer-events: none }
.baby { scale: 0.72 }
.held { translate: 0 -82px; filter: drop-shadow(0 0 2px white) drop-shadow(0 0 7px white) }
.held-eat { translate: -34px 4px; rotate: 14deg }

.bubble {
  position: absolute;
  width: max-content;
  min-width: 2.5em;
  max-width: 42%;
  margin: 0;
  padding: 0.15em 0.7em 0.2em;
  border: 2px solid var(--ink);
  border-radius: 0.9em;
  color: var(--ink);
  background: white;
  font: italic 700 max(0.9rem, 3cqi) / 1.25 var(--font-words);
  text-align: center;
  overflow-wrap: anywhere;
}

.heard { color: white; background: var(--ink) }
.said { bottom: 5.5%; left: 56%; border-bottom-left-radius: 0.1em }

/* The person has to pick a thing, so this keeps to the empty lawn, left of the rug and below the
   kitchen. That has room for one line on a phone, and otherwise for two. */
.said.on-lawn {
  right: 60%;
  bottom: 1cqi;
  left: auto;
  max-width: 39%;
  max-height: 10cqi;
  overflow: hidden;
  border-radius: 0.9em 0.9em 0.1em;
  font-size: clamp(3cqi, 0.9rem, 4.8cqi);
}

/* The padding is for italics, which lean out of their line. */
.on-lawn span {
  display: block;
  margin-inline: -0.25em;
  padding-inline: 0.25em;
  overflow: hidden;
  white-space: nowrap;
  text-overflow: ellipsis;
}

@container (min-width: 30rem) {
  .on-lawn span { display: -webkit-box; -webkit-box-orient: vertical; -webkit-line-clamp: 2; white-space: normal }
}

.tail {
  position: absolute;
  bottom: -0.3em;
  width: 0.55em;
  height: 0.55em;
  background: inherit;
  translate: -50% 0;
  rotate: 45deg;
}

@media (prefers-reduced-motion: no-preference) {
  .pet { transition: translate 0.6s ease-in-out, scale 0.6s }
  .held-play { animation: toss 0.26s ease-out infinite alternate }
  .bubble { animation: pop 0.2s ease-out }
}

@keyframes toss { to { translate: 0 -116px; rotate: 10deg } }
@keyframes pop { from { scale: 0.6; opacity: 0 } }
