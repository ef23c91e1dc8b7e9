// The house and its garden, seen as a doll's house is, and where each thing stands in it.
import ../rules/house { Thing }

pub const width = 1000
pub const height = 680

pub table spot(thing: Thing) -> (Int, Int) {
  :noodles      => (92, 464)
  :red_duck     => (172, 464)
  :cocoa        => (264, 410)
  :green_apple  => (336, 410)
  :kibble       => (258, 553)
  :fish         => (336, 553)
  :green_bear   => (456, 503)
  :blue_duck    => (528, 503)
  :pencils      => (604, 420)
  :red_apple    => (676, 420)
  :red_ball     => (615, 554)
  :yellow_boot  => (683, 554)
  :yellow_bear  => (160, 252)
  :red_bear     => (232, 252)
  :milk         => (318, 252)
  :red_boot     => (410, 303)
  :green_ball   => (492, 303)
  :buttons      => (598, 234)
  :cactus       => (784, 470)
  :green_boot   => (778, 572)
  :yellow_ball  => (852, 580)
  :yellow_duck  => (930, 632)
  :yellow_apple => (842, 326)
  :blue_ball    => (932, 246)
}

pub view Scenery() {
  <g class="scenery" aria-hidden="true">
    <Outdoors/>
    <Garden/>
    <Building/>
    <Bedroom/>
    <Kitchen/>
    <Lounge/>
  </g>
}

view Outdoors() {
  <rect class="sky" width={width} height={height}/>
  <circle class="sun" cx="915" cy="68" r="36"/>
  <path class="cloud" d="M 735 92 a 19 19 0 0 1 14 -32 a 27 27 0 0 1 52 -4 a 19 19 0 0 1 16 36 z"/>
  <path class="hill" d="M 700 470 q 150 -90 300 -30 v 130 h -300 z"/>
  <path class="lawn" d="M 0 540 h 1000 v 140 h -1000 z"/>
  <path
    class="tufts"
    d="M 60 620 l -4 -9 m 4 9 l 4 -10 M 150 655 l -4 -9 m 4 9 l 4 -10 M 250 612 l -4 -9 m 4 9 l 4 -10 M 720 645 l -4 -9 m 4 9 l 4 -10"
  />
  <ellipse fill="#fbe3c0" cx="480" cy="652" rx="128" ry="21"/>
  <ellipse class="stitches" cx="480" cy="652" rx="114" ry="15"/>
}

view Garden() {
  for x in 738..1000 by 30 {
    <path fill="#fff8ec" d="M {x} 542 v -52 l 10 -12 l 10 12 v 52 z"/>
  }
  <path
    fill="#9fd0a0"
    d="M 815 345 a 52 52 0 0 1 -18 -96 a 60 60 0 0 1 74 -78 a 58 58 0 0 1 104 30 a 52 52 0 0 1 12 92 a 50 50 0 0 1 -72 52 a 70 70 0 0 1 -100 0 z"
  />
  <path class="branch" d="M 904 290 q 8 -38 52 -41 M 906 330 q -14 -50 -66 -46"/>
  <path class="trunk" d="M 888 548 q 16 -130 12 -262 l 9 -2 q 10 140 27 264 z"/>
  <path class="wood" d="M 752 476 h 9 v 68 h -9 z M 808 476 h 9 v 68 h -9 z"/>
  <rect class="wood" x="742" y="470" width="85" height="10" rx="4"/>
  <ellipse fill="#bfe6f2" cx="928" cy="630" rx="64" ry="22"/>
  <text x="790" y="616">"garden"</text>
}

view Building() {
  <rect fill="#d9a38c" x="590" y="16" width="44" height="60" rx="4"/>
  <rect fill="#fffaf0" x="24" y="120" width="702" height="448" rx="6"/>
  <path fill="#d98a76" d="M 6 132 L 104 44 H 646 L 744 132 z"/>
  for row in 0..3 {
    scallops = "q 13 15 26 0 ".repeat(21 + row * 2)
    <path class="tiles" d="M {102 - row * 26} {62 + row * 23} {scallops}"/>
  }
}

view Bedroom() {
  <rect fill="#ebe0f7" x="36" y="140" width="678" height="168"/>
  <rect class="boards" x="36" y="294" width="678" height="14"/>
  <circle class="glass" cx="450" cy="192" r="34"/>
  <path class="bars" d="M 416 192 h 68 M 450 158 v 68"/>
  <path
    class="wood"
    d="M 54 302 v -92 q 7 -10 14 0 v 70 h 200 v -36 q 6 -9 12 0 v 58 h -12 v -10 h -200 v 10 z"
  />
  <rect fill="white" x="70" y="232" width="48" height="24" rx="11"/>
  <rect fill="#cdb8ea" x="68" y="250" width="200" height="32" rx="7"/>
  <rect class="wood" x="292" y="252" width="54" height="50" rx="4"/>
  <rect class="wood" x="556" y="234" width="138" height="68" rx="4"/>
  <path
    class="bars"
    d="M 292 276 h 54 M 313 264 h 12 M 556 268 h 138 M 615 251 h 20 M 615 285 h 20"
  />
  <path class="bars" d="M 666 234 v -26 m -11 25 h 22"/>
  <path fill="#fff0c2" d="M 646 208 l 9 -30 h 22 l 9 30 z"/>
  <text x="96" y="164">"bedroom"</text>
}

view Kitchen() {
  <rect fill="#fdf1cf" x="36" y="320" width="342" height="238"/>
  <rect class="boards" x="36" y="542" width="342" height="16"/>
  <rect class="glass" x="134" y="340" width="76" height="62" rx="6"/>
  <path class="bars" d="M 134 371 h 76 M 172 340 v 62"/>
  <rect fill="#d6e8dc" x="50" y="472" width="156" height="78"/>
  <rect fill="#fffaf0" x="44" y="464" width="168" height="11" rx="4"/>
  <path class="bars" d="M 128 475 v 75 M 116 496 v 18 M 140 496 v 18"/>
  <Shelf x={228} y={410}/>
  <text x="84" y="344">"kitchen"</text>
}

view Lounge() {
  <rect fill="#fbe0d6" x="388" y="320" width="326" height="238"/>
  <rect class="boards" x="388" y="542" width="326" height="16"/>
  <rect fill="#fffaf0" x="456" y="362" width="72" height="52" rx="3"/>
  <path class="hill" d="M 462 408 l 20 -30 l 14 18 l 10 -10 l 16 22 z"/>
  <path class="wood" d="M 416 536 h 10 v 14 h -10 z M 558 536 h 10 v 14 h -10 z"/>
  <rect fill="#e3b5b0" x="412" y="448" width="160" height="70" rx="20"/>
  <rect fill="#edc6c0" x="412" y="502" width="160" height="36" rx="8"/>
  <rect fill="#e3b5b0" x="399" y="484" width="22" height="54" rx="10"/>
  <rect fill="#e3b5b0" x="562" y="484" width="20" height="54" rx="10"/>
  <Shelf x={566} y={420}/>
  <text x="458" y="344">"living room"</text>
}

view Shelf(x: Int, y: Int) {
  <path class="bars" d="M {x + 20} {y + 8} v 14 l 12 -14 M {x + 120} {y + 8} v 14 l -12 -14"/>
  <rect class="wood" x={x} y={y} width="140" height="9" rx="4"/>
}
