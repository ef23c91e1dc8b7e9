.drawing {
  stroke: var(--ink);
  stroke-width: 2.4;
  stroke-linecap: round;
  stroke-linejoin: round;
}

.paint-red { --paint: #f0574f }
.paint-blue { --paint: #4a90ee }
.paint-yellow { --paint: #ffcf3d }
.paint-green { --paint: #5cc468 }

.paint { fill: var(--paint) }
.flat { stroke: none }
.ink { fill: var(--ink); stroke: none }
.line { fill: none; stroke-width: 3 }
.seam { fill: none; stroke-width: 2; opacity: 0.4 }
.shine { fill: none; stroke: white; stroke-width: 3; opacity: 0.6 }
.spots { stroke: white; stroke-width: 8 }
.dots { stroke-width: 4.5 }
.dots.fine { stroke-width: 3 }

.picture {
  flex: none;
  width: var(--picture-size, 2.75rem);
  height: var(--picture-size, 2.75rem);
  border: 2px solid transparent;
  border-radius: 22%;
  background: #f7ead3;
}

.picture.leap { border: 2px dashed #c2569b; background: #fff3fa }

.deed-badge circle { fill: var(--ink) }
.fork { fill: none; stroke: white; stroke-width: 2.6; stroke-linecap: round }
.star { fill: #ffe27a }
