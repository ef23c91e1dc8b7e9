// Drawings of the things. Each stands on the origin, and is about 60 units across.
import ../rules/house { Scene, Thing }
import ../wording { scene_text }

pub view Drawing(thing: Thing) {
  <g
    class="drawing paint-{thing.color.name}"
    transform="scale({if thing.bulk == :big { 1.15 } else { 0.8 }})"
  >
    <Contents thing={thing}/>
    match thing.shape {
      :bowl => <Bowl/>
      :ball => <Ball/>
      :cup => <Cup/>
      :boot => <Boot/>
      :duck => <Duck/>
      :apple => <Apple/>
      :bear => <Bear/>
    }
    if thing.is_spotty { <path class="spots" d={spots(thing)}/> }
  </g>
}

// A small picture of a scene, with a badge for eating or playing.
pub view Picture(scene: Scene, is_leap: Bool = false) {
  live label = if is_leap { "{scene_text(scene)} (a leap)" } else { scene_text(scene) }

  <svg class="picture" class.leap={is_leap} viewBox="-42 -74 84 84" role="img" aria-label={@label}>
    <title>{@label}</title>
    <Drawing thing={scene.thing}/>
    if scene.deed != :point {
      <g class="deed-badge" transform="translate(26 -58)">
        <circle r="14"/>
        if scene.deed == :feed {
          <path class="fork" d="M -5 -8 v 5 a 5 5 0 0 0 10 0 v -5 M 0 -8 V 9"/>
        } else {
          <path
            class="star"
            d="M 0 -10 l 3 6.5 l 7 1 l -5 5 l 1 7 l -6 -3.5 l -6 3.5 l 1 -7 l -5 -5 l 7 -1 z"
          />
        }
      </g>
    }
  </svg>
}

// Each spot is a line of no length, with round ends.
fn spots(thing: Thing) -> Str {
  match thing.shape {
    :bowl => "M -18 -18 h 0 M -6 -10 h 0 M 5 -19 h 0 M 15 -12 h 0"
    :cup => "M -10 -27 h 0 M 7 -24 h 0 M -4 -16 h 0 M 8 -9 h 0 M -10 -7 h 0"
    :boot => "M -12 -34 h 0 M 0 -27 h 0 M -11 -19 h 0 M 3 -14 h 0 M 16 -14 h 0"
    :duck => "M -17 -15 h 0 M -6 -7 h 0 M 7 -8 h 0 M 15 -16 h 0 M 4 -38 h 0"
    :bear => "M -8 -19 h 0 M 8 -20 h 0 M 0 -10 h 0 M -5 -49 h 0 M 7 -48 h 0"
    :ball | :apple => "M -13 -30 h 0 M 2 -39 h 0 M 14 -27 h 0 M 0 -23 h 0 M -10 -12 h 0 M 8 -10 h 0"
  }
}

view Bowl() {
  <path class="paint" d="M -28 -27 h 56 q -1 18 -15 23 v 4 h -26 v -4 q -14 -5 -15 -23 z"/>
}

view Ball() {
  <circle class="paint" cy="-24" r="24"/>
  <path class="shine" d="M -17 -33 a 19 19 0 0 1 11 -9"/>
  <path class="seam" d="M -23 -18 q 26 10 44 -17"/>
}

view Cup() {
  <path class="paint" d="M 15 -30 c 20 -3 20 24 -1 22 v -6 c 11 1 11 -11 1 -10 z"/>
  <path class="paint" d="M -19 -36 h 36 l -2 30 q 0 6 -7 6 h -18 q -7 0 -7 -6 z"/>
}

view Boot() {
  <path class="paint" d="M -20 -48 h 27 v 24 q 20 2 20 19 h -47 z"/>
  <rect class="paint" x="-22" y="-51" width="31" height="9" rx="3"/>
  <path fill="#6b5563" d="M -21 -6 h 49 v 6 h -30 l -3 -3 l -3 3 h -13 z"/>
}

view Duck() {
  <path fill="#ff9a3c" d="M 19 -39 q 14 0 12 5 q -2 5 -13 4 z"/>
  <path
    class="paint"
    d="M -27 -28 q 10 7 25 4 a 14 14 0 1 1 20 0 q 7 5 5 13 q -3 11 -22 11 q -28 0 -28 -28 z"
  />
  <path class="seam" d="M -11 -17 q 7 9 17 1"/>
  <circle class="ink" cx="13" cy="-37" r="2.4"/>
}

view Apple() {
  <path class="line" d="M 0 -36 q -1 -8 -4 -13"/>
  <path fill="#3f9151" d="M 0 -42 q 5 -12 17 -8 q -4 11 -17 8 z"/>
  <path
    class="paint"
    d="M 0 -36 c -30 -14 -28 36 -7 36 q 4 0 7 -2 q 3 2 7 2 c 21 0 23 -50 -7 -36 z"
  />
  <path class="shine" d="M -14 -23 q 1 -7 6 -8"/>
}

view Bear() {
  <circle class="paint" cx="-14" cy="-51" r="7"/>
  <circle class="paint" cx="14" cy="-51" r="7"/>
  <circle class="paint" cx="-18" cy="-21" r="6.5"/>
  <circle class="paint" cx="18" cy="-21" r="6.5"/>
  <ellipse class="paint" cy="-16" rx="16" ry="15"/>
  <circle class="paint" cx="-14" cy="-6" r="7"/>
  <circle class="paint" cx="14" cy="-6" r="7"/>
  <ellipse class="paint" cy="-40" rx="17" ry="14.5"/>
  <ellipse class="flat" fill="#fff3dc" cy="-34" rx="7" ry="5.5"/>
  <path class="dots" d="M -7 -42 h 0 M 7 -42 h 0 M 0 -36 h 0"/>
}

// What's in a bowl or a cup. It's drawn first, so that the rim hides its lower edge.
view Contents(thing: Thing) {
  match thing {
    :kibble => for (x, y) in [
      (0, -40), (-10, -35), (10, -35), (-18, -29), (18, -29), (-5, -29), (6, -29),
    ]
        key (x, y) {
      <circle fill="#b9773f" cx={x} cy={y} r="6"/>
    }
    :fish => {
      <path fill="#ffab8a" d="M 10 -34 l 6 -21 l 6 9 l 10 3 z"/>
      <path fill="#ffab8a" d="M -25 -26 c -3 -28 30 -24 42 -11 l -6 12 z"/>
      <circle class="ink" cx="-14" cy="-35" r="2.4"/>
    }
    :noodles => {
      <path class="line" d="M 4 -34 l 18 -21 M 10 -32 l 20 -17"/>
      <path fill="#ffe9a8" d="M -23 -26 q 2 -17 23 -17 t 23 17 z"/>
      <path class="seam" d="M -15 -28 q 4 -10 12 -9 M -6 -28 q 6 -9 14 0 M 5 -37 q 8 1 11 9"/>
    }
    :buttons => {
      <circle fill="#c9a7f5" cy="-41" r="10"/>
      <circle fill="#ffb3cf" cx="-14" cy="-32" r="10"/>
      <circle fill="#fff3dc" cx="13" cy="-32" r="10"/>
      <path
        class="dots fine"
        d="M -3 -44 h 0 m 6 0 h 0 M -17 -34 h 0 m 6 0 h 0 M 10 -34 h 0 m 6 0 h 0"
      />
    }
    :cactus => {
      <path
        fill="#79b88a"
        d="M -7 -26 v -6 q -13 0 -13 -14 q 4 -5 8 0 q 0 6 5 6 v -12 q 7 -12 14 0 v 10 q 5 0 5 -6 q 4 -5 8 0 q 0 14 -13 14 v 8 z"
      />
      <circle fill="#ffb3cf" cy="-58" r="4"/>
    }
    :cocoa => {
      <ellipse fill="#8a5636" cx="-1" cy="-36" rx="16" ry="6"/>
      <path class="seam" d="M -7 -47 q -4 -5 0 -9 t 0 -9 M 5 -47 q -4 -5 0 -9 t 0 -9"/>
    }
    :milk => {
      <ellipse fill="white" cx="-1" cy="-36" rx="16" ry="7"/>
      <path class="line" d="M 1 -39 l 4 -16 l 10 -3"/>
    }
    :pencils => {
      <path fill="#ffb3cf" d="M -13 -34 l -4 -16 l 2 -8 l 6 6 l 4 18 z"/>
      <path fill="#fff3dc" d="M -4 -34 v -20 l 4 -8 l 4 8 v 20 z"/>
      <path fill="#c9a7f5" d="M 5 -34 l 4 -15 l 6 -6 l 2 8 l -4 13 z"/>
    }
    else => {}
  }
}
