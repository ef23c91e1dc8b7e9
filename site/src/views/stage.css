.stage { display: block; width: 100%; user-select: none }

.pickable { cursor: pointer; outline: none }
.halo { fill: transparent; stroke-width: 3.5; stroke-linecap: round; transition: fill 0.15s }
.pickable:hover .halo { fill: #ffffff90 }
.pickable[aria-pressed="true"] .halo { fill: #ffffffd0; stroke: #8b4fd1; stroke-dasharray: 9 8 }
.lift { transition: translate 0.15s, opacity 0.2s }
.pickable:hover .lift { translate: 0 -4px }
