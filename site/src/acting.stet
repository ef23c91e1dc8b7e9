// What the pet acts out. This is only for show: whatever it learns is saved before it moves.
import ./art/creature { Antic }
import ./prompt { Prompt }
import ./rules/diary { Occasion }
import ./rules/family { pet_name }
import ./rules/house { Deed, Scene, Thing }
import ./wording { occasion_text }

pub table Tone | mark: Str {
  exclaiming   | "!"
  asking       | "?"
  adoring      | " ♥"
}

// The pet is on its rug unless it's `beside` something. `hears` is what it's being told.
pub data Pose {
  antic: Antic = :rest,
  beside: Thing? = none,
  holding: Thing? = none,
  hears: Text = "",
  says: List<Text> = [],
  tone: Tone = :exclaiming,
  parent: Size? = none,
  is_egg: Bool = false,
}

pub fn Pose.bubble(self) -> Text { "{@says.join(" ")}{@tone.mark}" }

// A beat with no caption leaves the last one showing.
pub data Beat { pose: Pose, lasts: Duration, caption: Text? = none }

pub spec fn says_only(beats: [Beat], words: [Text]) -> Bool {
  every beat in beats { beat.pose.says.all(word => words.has(word)) }
}

// This is how long the pet's transition takes in stage.css.
const flight_time = 600ms

fn flight(pose: Pose) -> Beat {
  Beat { pose: Pose { ..pose, antic: :fly }, lasts: flight_time }
}

table antic_for(deed: Deed) -> Antic {
  :point => :look
  :feed  => :eat
  :play  => :play
}

pub fn lesson(scene: Scene, words: [Text]) -> List<Beat> {
  claim says_only(result, [])

  arriving = Pose { beside: scene.thing, hears: words.join(" ") }
  holding: Thing? = if scene.deed == :point { none } else { scene.thing }
  [
    flight(arriving),
    Beat { pose: Pose { ..arriving, antic: antic_for(scene.deed), holding }, lasts: 1.4s },
  ]
}

pub const cheer_time = 1.6s

pub fn cheer(words: [Text]) -> List<Beat> {
  claim says_only(result, words)

  [Beat { pose: Pose { antic: :cheer, says: words }, lasts: cheer_time }]
}

// A cheer in the middle of something else, without putting down what it's holding.
pub fn cheering(during: Pose, word: Text) -> Pose {
  claim result.says == [word] and result.holding == during.holding

  Pose { ..during, antic: :cheer, beside: none, says: [word], tone: :exclaiming }
}

// It doesn't repeat what it hears, since it may not have been taught those words.
pub fn listen(words: [Text], understands: Bool) -> List<Beat> {
  claim says_only(result, [])

  pose = Pose { antic: if understands { :look } else { :wonder }, hears: words.join(" ") }
  [Beat { pose, lasts: if understands { 800ms } else { 2s } }]
}

pub fn enjoy(scene: Scene, words: [Text]) -> List<Beat> {
  claim says_only(result, words)

  bring(scene.thing) + [Beat { pose: showing(scene, words, :adoring), lasts: 2.5s }]
}

pub fn refuse(word: Text) -> List<Beat> {
  claim says_only(result, [word])

  [Beat { pose: Pose { antic: :refuse, says: [word] }, lasts: 2.2s }]
}

const lessons_shown = 3

// The egg hatches, and the parent takes its baby round the first few lessons in `diary`.
pub fn hatching(parent: Size, baby: Size, diary: [Occasion]) -> List<Beat> {
  claim says_only(result, [])

  (teacher, pupil) = (pet_name(parent), pet_name(baby))
  var beats: List<Beat> = [
    Beat { pose: Pose { parent, is_egg: true }, lasts: 1.8s },
    Beat { pose: Pose { parent, antic: :cheer }, lasts: 1.5s, caption: "Say hello to {pupil}!" },
  ]

  for shown in diary.filter(occasion => occasion.telling == :said).first_items(lessons_shown) {
    caption = "{occasion_text(shown, teacher)} {pupil} believes every word."
    for beat in lesson(shown.scene, shown.words) {
      beats.push(Beat { pose: Pose { ..beat.pose, parent }, lasts: beat.lasts * 3 / 2, caption })
    }
  }

  caption = "{pupil} has learned every word from {teacher}, and has no doubts at all."
  beats + [Beat { ..flight(Pose { parent }), caption }]
}

// How the pet gets ready to wait for an answer.
pub fn lead_in(prompt: Prompt) -> List<Beat> {
  claim says_only(result, [])

  match prompt {
    :nothing | :wishing(_) => [flight(Pose {})]
    :question(_, asked) => bring(asked.scene.thing)
    :fetched(scene, _) | :putting_right(scene, _, _) => bring(scene.thing)
    :which_word(scene, _, _) => [Beat { pose: showing(scene, [], :asking), lasts: 800ms }]
  }
}

fn bring(thing: Thing) -> List<Beat> {
  [flight(Pose { beside: thing }), flight(Pose { holding: thing })]
}

pub fn waiting_pose(prompt: Prompt) -> Pose {
  claim if prompt.words() returns words { result.says.all(word => words.has(word)) }
  claim if prompt is :question(word, asked) {
    result.says == [word]
      and result.holding == asked.scene.thing
      and (result.antic == :eat) == (asked.scene.deed == :feed)
      and (result.antic == :play) == (asked.scene.deed == :play)
  }

  match prompt {
    :nothing => Pose {}
    :question(word, asked) => showing(asked.scene, [word], :asking)
    :fetched(scene, words) => showing(scene, words, :exclaiming)
    :which_word(scene, word, _) | :putting_right(scene, word, _) => showing(scene, [word], :asking)
    :wishing(wish) => Pose { antic: :look, says: wish.phrase() }
  }
}

fn showing(scene: Scene, says: [Text], tone: Tone) -> Pose {
  antic = if scene.deed == :point { Antic.wonder } else { antic_for(scene.deed) }
  Pose { antic, holding: scene.thing, says, tone }
}
