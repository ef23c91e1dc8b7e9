// The pet, standing on the origin. What it's doing is a class, which creature.css animates.

pub type Antic = rest | fly | look | eat | play | wonder | cheer | refuse

const coat_count = 5

// `number` is its place in the family, which gives it its coat and its topknot.
pub view Creature(number: Size, antic: Antic = :rest, has_arms_up: Bool = false) {
  <g class="creature coat-{number % coat_count} antic-{antic.name}">
    <g class="bob">
      <g transform="scale(-1 1)"><Side has_arm_up={has_arms_up}/></g>
      <Side has_arm_up={has_arms_up}/>
      <Topknot number={number}/>
      <path
        class="coat"
        d="M 0 -74 c 27 0 39 26 39 45 c 0 20 -17 26 -39 26 s -39 -6 -39 -26 c 0 -19 12 -45 39 -45 z"
      />
      <ellipse class="belly" cy="-16" rx="20" ry="11"/>
      <Face antic={antic}/>
    </g>
  </g>
}

view Side(has_arm_up: Bool) {
  <g transform="translate(22 -62)">
    <g class="ear">
      <path class="coat" d="M -4 -4 c 12 -20 46 -16 46 4 c 0 18 -30 16 -46 6 z"/>
      <path class="inner" d="M 10 -2 c 8 -9 24 -8 24 2 c 0 8 -16 7 -24 -2 z"/>
    </g>
  </g>
  <ellipse class="coat" cx="17" cy="-4" rx="12" ry="6"/>
  if has_arm_up {
    <path class="coat" d="M 30 -34 q 22 -22 0 -54 q -11 -3 -9 7 q 11 18 2 34 z"/>
  } else {
    <ellipse class="coat" cx="39" cy="-24" rx="7" ry="11" transform="rotate(-25 39 -24)"/>
  }
}

view Topknot(number: Size) {
  match number % 3 {
    0 => <path class="line" d="M 0 -73 q -3 -13 6 -15 q 8 0 5 7"/>
    1 => <path
      fill="#79b88a"
      d="M 0 -73 q -17 -2 -15 -15 q 14 0 15 15 q 1 -17 15 -17 q 2 14 -15 17 z"
    />
    else => <path class="coat" d="M -10 -70 l -3 -14 l 9 6 l 4 -12 l 4 12 l 9 -6 l -3 14 z"/>
  }
}

view Face(antic: Antic) {
  <path class="blush" d="M -27 -33 h 3 M 24 -33 h 3"/>
  if antic is :cheer | :eat | :play {
    <path class="line" d="M -21 -43 q 6 -9 13 0 M 8 -43 q 7 -9 13 0"/>
  } else {
    <g class="eyes">
      <path class="pupils" d="M -14 -47 v 3 M 14 -47 v 3"/>
      <path class="glints" d="M -12 -49 h 0 M 16 -49 h 0"/>
    </g>
  }
  match antic {
    :eat | :cheer | :play => <path class="mouth" d="M -7 -36 h 14 q 0 11 -7 11 t -7 -11 z"/>
    :wonder | :look => <ellipse class="mouth" cy="-32" rx="3" ry="3.5"/>
    :refuse => <path class="line" d="M -6 -30 q 6 -6 12 0"/>
    :rest | :fly => <path class="line" d="M -7 -35 q 3.5 5 7 0 q 3.5 5 7 0"/>
  }
}

pub view Egg() {
  <g class="creature egg">
    <path
      fill="#fff8ec"
      d="M 0 -66 c 17 0 27 26 27 41 a 27 25 0 0 1 -54 0 c 0 -15 10 -41 27 -41 z"
    />
    <path class="blush" d="M -10 -44 h 0 M 12 -16 h 0 M -14 -15 h 0"/>
    <path class="line" d="M -24 -34 l 10 6 l 9 -8 l 9 8 l 9 -8 l 11 4"/>
  </g>
}

pub view Portrait(number: Size) {
  <svg class="portrait" viewBox="-70 -98 140 104" aria-hidden="true">
    <Creature number={number}/>
  </svg>
}
