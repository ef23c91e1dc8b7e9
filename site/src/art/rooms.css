/* The scenery is pale and thinly outlined, so that the things which can be picked stand out. */
.scenery {
  stroke: #a98f8a;
  stroke-width: 1.8;
  stroke-linecap: round;
  stroke-linejoin: round;
}

.sky, .sun, .cloud, .hill, .lawn, .boards, text { stroke: none }
.tufts, .stitches, .branch, .tiles, .bars { fill: none }

.sky { fill: light-dark(#d5edf7, #343a66) }
.sun { fill: light-dark(#ffeaa6, #f3f0dc) }
.cloud { fill: light-dark(white, #565d8c) }
.hill { fill: light-dark(#c4e4bd, #5b8672) }
.lawn { fill: light-dark(#b4dc9f, #79a67f) }
.glass { fill: light-dark(#e3f4fb, #565d8c) }
.wood { fill: #e2bd94 }
.boards { fill: #ecd0ab }

.tufts { stroke: #7fb673; stroke-width: 2.5 }
.stitches { stroke: #e0a98a; stroke-dasharray: 7 8 }
.branch { stroke: #b08662; stroke-width: 7 }
.trunk { fill: #b08662; stroke: none }
.tiles { stroke: #bf705e }
.bars { stroke-width: 2.4 }

text { fill: #54434f; font-size: 17px; font-weight: 600; text-anchor: middle }
