// A pet's diary is all that it knows. Its dictionary is worked out from that, and is never saved.
import json { Json }
import ./guess { Clue, best_meanings }
import ./house { Scene, Thing }
import ./meaning { Meaning }

pub type Teacher = you | parent

// The teacher said some words, or else answered the pet's question about one.
pub type Telling = said | yes | no

pub data Occasion { teacher: Teacher, telling: Telling, scene: Scene, words: List<Text> }
pub Occasion is Json

// One word of a dictionary. `tied` has the meanings that fit its clues best.
pub data Entry { word: Text, clues: List<Clue>, tied: List<Meaning> } where tied.size > 0

pub fn Entry.guess(self) -> Meaning { @tied[0] }
pub fn Entry.is_sure(self) -> Bool { @tied.size == 1 }

pub fn Entry.was_shown(self, thing: Thing) -> Bool { @clues.any(clue => clue.scene.thing == thing) }

// A word that the pet has only asked about doesn't count.
pub fn has_heard(diary: [Occasion], word: Text) -> Bool {
  diary.any(occasion => occasion.telling == :said and occasion.words.has(word))
}

// Each word once, in the order that they were first heard. Sorting them would bring in spelling.
pub fn vocabulary(diary: [Occasion]) -> List<Text> {
  claim result == firsts(spoken_words(diary))
  claim every word in result { has_heard(diary, word) }
  claim every occasion in diary {
    if occasion.telling == :said {
      every word in occasion.words { result.has(word) }
    }
  }

  without_repeats(diary.flat_map(words_said))
}

fn words_said(occasion: Occasion) -> List<Text> {
  if occasion.telling == :said { occasion.words } else { [] }
}

pub spec fn spoken_words(diary: [Occasion]) -> [Text] {
  diary.flat_map(occasion => if occasion.telling == :said { occasion.words } else { [] })
}

// The words, with each kept only where it first appears.
pub spec fn firsts(words: [Text]) -> [Text] {
  last = words.last() else return []
  earlier = firsts(words[..words.size - 1])
  if earlier.has(last) { earlier } else { earlier + [last] }
}

pub fn without_repeats(words: [Text]) -> List<Text> {
  claim result == firsts(words)
  claim every word in result { words.has(word) }
  claim every word in words { result.has(word) }

  var kept = List<Text>()
  for word in words {
    if not kept.has(word) { kept.push(word) }
  }

  kept
}

pub spec fn is_real(clue: Clue, diary: [Occasion], word: Text) -> Bool {
  occasion = diary.get(clue.occasion) else return false
  occasion.words.has(word)
    and clue.scene == occasion.scene
    and clue.applies == (occasion.telling != :no)
}

// The same list as `clues_about` makes, in a form that suits a proof by induction.
pub spec fn clues_in(diary: [Occasion], word: Text) -> [Clue] {
  last = diary.last() else return []
  earlier = clues_in(diary[..diary.size - 1], word)
  if not last.words.has(word) { return earlier }
  earlier + [Clue { occasion: diary.size - 1, scene: last.scene, applies: last.telling != :no }]
}

// Every occasion of a word is a clue to it, and nothing else is.
pub fn clues_about(diary: [Occasion], word: Text) -> List<Clue> {
  claim result == clues_in(diary, word)
  claim every clue in result { is_real(clue, diary, word) }
  claim every at in 0..diary.size {
    if diary[at].words.has(word) { result.any(clue => clue.occasion == at) }
  }

  claim every at in 1..result.size { result[at - 1].occasion < result[at].occasion }

  var clues = List<Clue>()
  for at, occasion in diary {
    if occasion.words.has(word) {
      clues.push(Clue { occasion: at, scene: occasion.scene, applies: occasion.telling != :no })
    }
  }

  clues
}

pub fn look_up(diary: [Occasion], word: Text) -> Entry? {
  claim (result is not none) == has_heard(diary, word)
  claim if result is some(entry) {
    entry.word == word
      and entry.clues == clues_about(diary, word)
      and entry.tied == best_meanings(entry.clues)
  }

  if not has_heard(diary, word) { return none }
  clues = clues_about(diary, word)
  Entry { word, tied: best_meanings(clues), clues }
}

pub fn dictionary(diary: [Occasion]) -> List<Entry> {
  claim every entry in result { has_heard(diary, entry.word) }
  claim every entry in result { look_up(diary, entry.word) == entry }
  claim every word in vocabulary(diary) { result.any(entry => entry.word == word) }
  claim result.map(entry => entry.word) == vocabulary(diary)

  vocabulary(diary).filter_map(word => look_up(diary, word))
}

// Finds a word in a dictionary that has already been worked out.
pub fn entry_in(entries: [Entry], word: Text) -> Entry? {
  entries.first_where(entry => entry.word == word)
}

// No guess comes from nowhere: the diary has an occasion when the word was used for something that
// the guess fits.
pub proof fn guesses_point_to_occasions(diary: [Occasion], word: Text) {
  claim if look_up(diary, word) is some(entry) {
    every meaning in entry.tied {
      any occasion in diary {
        occasion.words.has(word) and occasion.telling != :no and meaning.fits(occasion.scene)
      }
    }
  }
}
