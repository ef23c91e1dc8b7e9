// What the person meant by a word, and how near a pet's guess comes to it. Nothing that a pet
// learns or does may depend on this.
import json { Json }
import ./diary { Occasion, look_up }
import ./house { Deed, Scene, Thing, scenes }
import ./meaning { Meaning, meanings }

pub table Doing | label: Str {
  whatever      | "whatever we do"
  eating        | "only eating"
  playing       | "only playing"
}

pub table Doing.allows(self, deed: Deed) -> Bool {
  :whatever | _     => true
  :eating   | :feed => true
  :playing  | :play => true
  _         | _     => false
}

pub data Note { things: List<Thing>, doing: Doing } where things.size > 0
pub Note is Json

pub fn Note.covers(self, scene: Scene) -> Bool {
  @things.has(scene.thing) and @doing.allows(scene.deed)
}

pub const full_score = 24

pub fn Note.agrees_on(self, thing: Thing, guess: Meaning) -> Bool {
  Deed.all.all(deed => guess.fits(Scene { deed, thing }) == @covers(Scene { deed, thing }))
}

pub fn Note.score(self, guess: Meaning) -> Int {
  claim result == Thing.all.count(thing => same_answers(self, guess, thing))

  Thing.all.count(thing => @agrees_on(thing, guess))
}

pub fn Note.is_understood(self, guess: Meaning) -> Bool {
  claim result == every thing: Thing { same_answers(self, guess, thing) }

  @score(guess) == full_score
}

// Agreeing on a thing, spelled out so that a slip in `covers` or `allows` can't change it too.
pub spec fn same_answers(note: Note, guess: Meaning, thing: Thing) -> Bool {
  is_ticked = note.things.has(thing)
  guess.fits(Scene { deed: :point, thing }) == (is_ticked and note.doing == :whatever)
    and guess.fits(Scene { deed: :feed, thing }) == (is_ticked and note.doing != :playing)
    and guess.fits(Scene { deed: :play, thing }) == (is_ticked and note.doing != :eating)
}

pub table Mistake | label: Str {
  too_many        | "Too many"
  missed          | "Missed"
  wrong_doing     | "Right thing, wrong doing"
}

pub fn Note.mistake_about(self, thing: Thing, guess: Meaning) -> Mistake? {
  spec is_guessed = any deed: Deed { guess.fits(Scene { deed, thing }) }
  claim (result is none) == same_answers(self, guess, thing)
  claim (result == some(:too_many)) == (is_guessed and not @things.has(thing))
  claim (result == some(:missed)) == (@things.has(thing) and not is_guessed)

  if @agrees_on(thing, guess) { return none }
  if not @things.has(thing) { return :too_many }
  if Deed.all.any(deed => guess.fits(Scene { deed, thing })) { :wrong_doing } else { :missed }
}

// For each thing with this mistake, a scene in which the guess and the note differ.
pub fn Note.examples_of(self, mistake: Mistake, guess: Meaning) -> List<Scene> {
  Thing.all
    .filter(thing => @mistake_about(thing, guess) == mistake)
    .filter_map(
      thing => scenes.first_where(it => it.thing == thing and guess.fits(it) != @covers(it))
    )
}

// The meaning that scores highest. A tie goes to the one that a pet would jump to first.
pub fn Note.nearest(self) -> Meaning {
  claim every other in meanings { @score(other) <= @score(result) }
  claim meanings.first_where(meaning => @score(meaning) == @score(result)) == result

  meanings.max_by(meaning => @score(meaning)) else panic("a pet can think of something")
}

pub fn Note.is_too_subtle(self) -> Bool {
  claim result == not meanings.any(meaning => @is_understood(meaning))

  not @is_understood(@nearest())
}

// The note of someone who meant just this.
pub fn note_for(meaning: Meaning) -> Note {
  cues = meaning.cues()
  Note {
    things: meaning.examples().map(scene => scene.thing),
    doing: if cues.has(:eating) {
      :eating
    } else if cues.has(:playing) {
      :playing
    } else {
      :whatever
    },
  }
}

// How many of the noted words a pet knows, and how many of those it has understood.
pub data Grasp { noted: Int, understood: Int }

pub fn grasp(diary: [Occasion], notes: Map<Text, Note>) -> Grasp {
  verdicts =
    notes.map((word, note) => look_up(diary, word).map(it => note.is_understood(it.guess())))
  Grasp {
    noted: verdicts.count(it => it is not none),
    understood: verdicts.count(it => it == true),
  }
}
