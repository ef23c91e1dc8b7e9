// What the pet acts out. This is only for show: whatever it learns is saved before it moves.
import ./art/creature { Antic }
import ./prompt { Prompt }
import ./rules/diary { Occasion }
import ./rules/family { pet_name }
import ./rules/house { Deed, Scene, Thing }
import ./wording { occasion_text }

// The pet is on its rug unless it's `beside` something. `hears` is what it's being told.
pub data Pose {
  antic: Antic = :rest,
  beside: Thing? = none,
  holding: Thing? = none,
  hears: Text = "",
  says: Text = "",
  parent: Size? = none,
  is_egg: Bool = false,
}

// A beat with no caption leaves the last one showing.
pub data Beat { pose: Pose, lasts: Duration, caption: Text? = none }

// This is how long the pet's transition takes in stage.css.
const flight_time = 600ms

fn flight(pose: Pose) -> Beat {
  Beat { pose: Pose { ..pose, antic: :fly }, lasts: flight_time }
}

table antic_for(deed: Deed) -> Antic {
  :point => :look
  :feed  => :eat
  :play  => :play
}

pub fn lesson(scene: Scene, words: [Text]) -> List<Beat> {
  arriving = Pose { beside: scene.thing, hears: words.join(" ") }
  holding: Thing? = if scene.deed == :point { none } else { scene.thing }
  [
    flight(arriving),
    Beat { pose: Pose { ..arriving, antic: antic_for(scene.deed), holding }, lasts: 1.4s },
  ]
}

pub fn cheer(words: [Text]) -> List<Beat> {
  [Beat { pose: Pose { antic: :cheer, says: "{words.join(" ")}!" }, lasts: 1.6s }]
}

// It doesn't repeat what it hears, since it may not have been taught those words.
pub fn listen(words: [Text], understands: Bool) -> List<Beat> {
  pose = Pose { antic: if understands { :look } else { :wonder }, hears: words.join(" ") }
  [Beat { pose, lasts: if understands { 800ms } else { 2s } }]
}

pub fn enjoy(scene: Scene, words: [Text]) -> List<Beat> {
  bring(scene.thing) + [Beat { pose: showing(scene, "{words.join(" ")} ♥"), lasts: 2.5s }]
}

pub fn refuse(word: Text) -> List<Beat> {
  [Beat { pose: Pose { antic: :refuse, says: "{word}!" }, lasts: 2.2s }]
}

const lessons_shown = 3

// The egg hatches, and the parent takes its baby round the first few lessons in `diary`.
pub fn hatching(parent: Size, baby: Size, diary: [Occasion]) -> List<Beat> {
  (teacher, pupil) = (pet_name(parent), pet_name(baby))
  var beats: List<Beat> = [
    Beat { pose: Pose { parent, is_egg: true }, lasts: 1.8s },
    Beat { pose: Pose { parent, antic: :cheer }, lasts: 1.5s, caption: "Say hello to {pupil}!" },
  ]

  for shown in diary.filter(occasion => occasion.telling == :said).first_items(lessons_shown) {
    caption = "{occasion_text(shown, teacher)} {pupil} believes every word."
    for beat in lesson(shown.scene, shown.words) {
      beats.push(Beat { pose: Pose { ..beat.pose, parent }, lasts: beat.lasts * 3 / 2, caption })
    }
  }

  caption = "{pupil} has learned every word from {teacher}, and has no doubts at all."
  beats + [Beat { ..flight(Pose { parent }), caption }]
}

// How the pet gets ready to wait for an answer.
pub fn lead_in(prompt: Prompt) -> List<Beat> {
  match prompt {
    :nothing | :wishing(_) => [flight(Pose {})]
    :question(_, asked) => bring(asked.scene.thing)
    :fetched(scene, _) => bring(scene.thing)
    :which_word(scene, _, _) => [Beat { pose: showing(scene, ""), lasts: 800ms }]
  }
}

fn bring(thing: Thing) -> List<Beat> {
  [flight(Pose { beside: thing }), flight(Pose { holding: thing })]
}

pub fn waiting_pose(prompt: Prompt) -> Pose {
  match prompt {
    :nothing => Pose {}
    :question(word, asked) => showing(asked.scene, "{word}?")
    :fetched(scene, words) => showing(scene, "{words.join(" ")}!")
    :which_word(scene, word, _) => showing(scene, "{word}?")
    :wishing(wish) => Pose { antic: :look, says: "{wish.phrase().join(" ")}!" }
  }
}

fn showing(scene: Scene, says: Text) -> Pose {
  antic = if scene.deed == :point { Antic.wonder } else { antic_for(scene.deed) }
  Pose { antic, holding: scene.thing, says }
}
