.fanfare {
  position: relative;
  z-index: 1;
  display: grid;
  place-items: center;
  overflow: clip;
  font-size: clamp(0.75rem, 2.6cqi, 1.25rem);
  pointer-events: none;
}

/* It has the roof, down to the highest thing. If it needs more, it pushes the house down. */
.on-house .fanfare { min-height: 16.4cqi; margin-bottom: -16.4cqi }

.on-page { container-type: inline-size; width: 100%; scroll-margin: 0.75rem }
.on-page .fanfare { min-height: 6rem; font-size: clamp(0.85rem, 3cqi, 1rem) }

.spacer { visibility: hidden }

.banner, .spacer {
  position: relative;
  max-width: 78%;
  margin: 0;
  padding: 0.25em 0.7em;
  border: 2px solid var(--ink);
  border-radius: 0.9em;
  color: var(--ink);
  background: #fff3bf;
  font-weight: 600;
  line-height: 1.2;
  text-align: center;
  overflow-wrap: anywhere;
}

.sparkle { position: absolute; display: flex; color: var(--ink); translate: -50% -50% }
.sparkle :global(svg) { width: 1em; height: 1em; fill: #ffd23f; stroke-width: 1.5 }

@media (prefers-reduced-motion: no-preference) {
  .news .sparkle { --tilt: -15deg; animation: burst 0.7s cubic-bezier(0.2, 1.1, 0.4, 1) forwards, twinkle 0.45s 0.7s ease-in-out infinite alternate }
  .news .sparkle:nth-child(odd) { --tilt: 20deg; animation-duration: 0.7s, 0.6s }
}

@keyframes burst {
  from { left: 50%; top: 50%; scale: 0; rotate: -200deg }
  to { rotate: var(--tilt) }
}

@keyframes twinkle { to { scale: 0.65 } }
