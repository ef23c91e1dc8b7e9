<svg xmlns="http://www.w3.org/2000/svg" viewBox="-50 -90 100 100" stroke="#3d2c45" stroke-width="5" stroke-linecap="round">
  <path fill="#c6a4f4" d="M 0 -74 c 27 0 39 26 39 45 c 0 20 -17 26 -39 26 s -39 -6 -39 -26 c 0 -19 12 -45 39 -45 z"/>
  <path stroke-width="13" d="M -14 -45 v 3 M 14 -45 v 3"/>
  <path fill="none" d="M -8 -28 q 8 9 16 0"/>
</svg>
