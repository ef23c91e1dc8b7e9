// What the pet acts out. This is only for show: whatever it learns is saved before it moves.
import ./art/creature { Antic }
import ./rules/house { Deed, Scene, Thing }

// The pet is on its rug unless it's `beside` something. `hears` is said at that thing.
pub data Pose {
  antic: Antic = :rest,
  beside: Thing? = none,
  holding: Thing? = none,
  hears: Text = "",
}

pub data Beat { pose: Pose, lasts: Duration }

// This is how long the pet's transition takes in stage.css.
const flight_time = 600ms

pub fn flight(pose: Pose) -> Beat {
  Beat { pose: Pose { ..pose, antic: :fly }, lasts: flight_time }
}

table antic_for(deed: Deed) -> Antic {
  :point => :look
  :feed  => :eat
  :play  => :play
}

pub fn lesson(scene: Scene, words: [Text]) -> List<Beat> {
  arriving = Pose { beside: scene.thing, hears: words.join(" ") }
  holding: Thing? = if scene.deed == :point { none } else { scene.thing }
  [
    flight(arriving),
    Beat { pose: Pose { ..arriving, antic: antic_for(scene.deed), holding }, lasts: 1.4s },
  ]
}
