// The meanings that a pet is able to think of. None of them has anything to do with spelling.
import ./house { Bulk, Color, Room, Scene, Shape, Thing, scenes }

// One feature of a scene. Pointing isn't one, since it only says which thing to look at.
pub type Cue =
  | shape(Shape)
  | color(Color)
  | only(Thing)
  | eating
  | playing
  | spotty
  | food
  | bulk(Bulk)
  | room(Room)

pub fn Cue.fits(self, scene: Scene) -> Bool {
  match self {
    :shape(shape) => scene.thing.shape == shape
    :color(color) => scene.thing.color == color
    :only(thing) => scene.thing == thing
    :eating => scene.deed == :feed
    :playing => scene.deed == :play
    :spotty => scene.thing.is_spotty
    :food => scene.thing.is_food
    :bulk(bulk) => scene.thing.bulk == bulk
    :room(room) => scene.thing.room == room
  }
}

pub type Meaning = both(Cue, Cue) | one(Cue) | anything

pub fn Meaning.fits(self, scene: Scene) -> Bool {
  match self {
    :both(first, second) => first.fits(scene) and second.fits(scene)
    :one(cue) => cue.fits(scene)
    :anything => true
  }
}

pub fn Meaning.cues(self) -> List<Cue> {
  match self {
    :both(first, second) => [first, second]
    :one(cue) => [cue]
    :anything => []
  }
}

// One scene for each thing that the meaning can apply to.
pub fn Meaning.examples(self) -> List<Scene> {
  Thing.all.filter_map(thing => scenes.first_where(scene => scene.thing == thing and @fits(scene)))
}

// Every meaning, in the order that a pet jumps to them. It's very literal, so it tries the fussy
// ones first. No two fit the same scenes, and so there's always an example that tells two apart.
pub const meanings: List<Meaning> = list_meanings()

fn list_meanings() -> List<Meaning> {
  shapes = Shape.all.map(shape => Cue.shape(shape))
  colors = Color.all.map(color => Cue.color(color))
  others = [Cue.eating, :playing, :spotty, :food].list()
    + Bulk.all.map(bulk => Cue.bulk(bulk))
    + Room.all.map(room => Cue.room(room))
  cues = shapes + colors + others

  broad = cues.map(cue => Meaning.one(cue)) + [Meaning.anything]
  looks = shapes.flat_map(shape => colors.map(color => Meaning.both(shape, color)))
  names = Thing.all.map(thing => Meaning.one(:only(thing)))
  without_synonyms(looks + names + pairs(cues), broad) + broad
}

fn pairs(cues: [Cue]) -> List<Meaning> {
  var found = List<Meaning>()
  for at, first in cues {
    for second in cues[at + 1..] { found.push(:both(first, second)) }
  }

  found
}

// Leaves out a meaning that fits nothing, or just what an earlier or a simpler one does.
fn without_synonyms(fussy: [Meaning], simpler: [Meaning]) -> List<Meaning> {
  var seen = Set.of(simpler.map(scenes_of)), kept = List<Meaning>()
  for meaning in fussy {
    fitting = scenes_of(meaning)
    if fitting.is_empty() or seen.has(fitting) { continue }
    seen.add(fitting)
    kept.push(meaning)
  }

  kept
}

fn scenes_of(meaning: Meaning) -> List<Scene> { scenes.filter(scene => meaning.fits(scene)) }

// The build works this out, so that a proof can rely on it.
const are_all_different = all_differ(meanings)

fn all_differ(list: [Meaning]) -> Bool {
  claim if result { can_be_told_apart(list) }

  for at, one in list {
    for other in list[..at] {
      if scenes.all(scene => one.fits(scene) == other.fits(scene)) { return false }
    }
  }

  true
}

pub spec fn can_be_told_apart(list: [Meaning]) -> Bool {
  every later in 0..list.size {
    every earlier in 0..later {
      any scene in scenes { list[later].fits(scene) != list[earlier].fits(scene) }
    }
  }
}

pub proof fn no_two_meanings_are_alike() {
  claim can_be_told_apart(meanings)
  prove are_all_different
}
