import ./diary { Occasion, Telling }
import ./house { Deed, Scene, Shape, Thing }
import ./meaning { Meaning }

pub const blue_bowl = Meaning.both(:shape(:bowl), :color(:blue))

pub const foods: List<Thing> = [
  :kibble, :fish, :noodles, :cocoa, :green_apple, :red_apple, :milk, :yellow_apple,
]

pub fn things_shaped(shape: Shape) -> List<Thing> { Thing.all.filter(it => it.shape == shape) }

pub fn told(telling: Telling, phrase: Str, deed: Deed, thing: Thing) -> Occasion {
  words = phrase.words().list().map(word => Text(word))
  Occasion { teacher: :you, telling, scene: Scene { deed, thing }, words }
}

pub fn said(phrase: Str, deed: Deed, thing: Thing) -> Occasion { told(:said, phrase, deed, thing) }

// Generated lessons share a few words, so that their clues overlap and contradict each other.
pub type Word = nom | wug | zib | dax
pub data Lesson { telling: Telling, scene: Scene, first: Word, second: Word? }

pub fn diary_of(lessons: [Lesson]) -> List<Occasion> {
  lessons.map(lesson => {
    phrase = "{lesson.first.name} {lesson.second?.name else ""}"
    told(lesson.telling, phrase, lesson.scene.deed, lesson.scene.thing)
  })
}
