// The pets and the person's notes, which are all that's saved.
import json { Json }
import ./diary { Occasion, dictionary, has_heard }
import ./forgetting { without, words_resting_on }
import ./note { Note }
import ./renaming {
  Renaming, is_respelled, is_translation, one_new_spelling, renamed, spelling_after,
}
import ./upbringing { bring_up }

// `parent` is a place in the family's list.
pub data Pet { parent: Size? = none, diary: List<Occasion> = [] }

// `visiting` is the pet that's out in the house. The notes are kept apart from the diaries, which
// are all that a pet's rules are given.
pub type Family {
  pub readonly pets: List<Pet>,
  pub readonly visiting: Size,
  pub readonly notes: Map<Text, Note> = Map(),
}
  claim @visiting < @pets.size
  claim every at in 0..@pets.size {
    if @pets[at].parent is some(parent) { parent < at }
  }
  // No note lies hidden, to turn up if its word is taught again.
  // allow(slow-guard): each note is ticked by hand, so there are few.
  claim every word, _ in @notes { is_known(@pets, word) }
  // No change loses a pet or gives it another parent, including one that's added later.
  claim every method {
    @pets.size >= old @pets.size
      and every at in 0..old @pets.size { @pets[at].parent == (old @pets)[at].parent }
  }
  // Only a new spelling reaches the pets that aren't out.
  claim every method except [rename] {
    every at in 0..old @pets.size { at == old @visiting or @pets.get(at) == (old @pets)[at] }
  }
  // Teaching, hatching and changing pets leave the notes alone.
  claim every method except [set_note, forget, rename] { @notes == old @notes }

pub Family is Json

pub fn Family.new() -> Family {
  claim result.pets.size == 1 and result.pets[0].diary.is_empty() and result.notes.is_empty()

  Family { pets: [Pet {}], visiting: 0 }
}

// The page asks this rather than make a new family to compare with, since app.stet's claims keep
// `Family()` for a first visit and for Start over.
pub fn Family.is_new(self) -> Bool { @pets == [Pet {}] }

pub fn Family.pet(self) -> read Pet { @pets[@visiting] }

pub fn Family.visit(edit self, pet: Size) {
  claim @pets == old @pets
  claim @visiting == if pet < @pets.size { pet } else { old @visiting }

  if pet < @pets.size { @visiting = pet }
}

pub fn Family.hear(edit self, occasion: Occasion) {
  claim @visiting == old @visiting and @pets.size == old @pets.size
  claim @pets[@visiting].diary == old @pet().diary + [occasion]

  @pets[@visiting].diary.push(occasion)
}

pub fn Family.forget(edit self, occasion: Int) {
  claim @visiting == old @visiting and @pets.size == old @pets.size
  claim @pets[@visiting].diary == without(old @pet().diary, occasion)
  claim every word: Text {
    @notes.get(word) == if is_known(@pets, word) { (old @notes).get(word) } else { none }
  }

  // A note goes exactly when the person could have been told that it would.
  claim every word: Text {
    (old self).notes_resting_on(occasion).has(word)
      == ((old @notes).has(word) and not @notes.has(word))
  }

  @pets[@visiting].diary = without(@pet().diary, occasion)
  @notes.retain((word, _) => is_known(@pets, word))
}

// The words whose notes would go if the pet that's out forgot this occasion.
pub fn Family.notes_resting_on(self, occasion: Int) -> List<Text> {
  (elder, younger) = (@pets[..@visiting], @pets[@visiting + 1..])
  words_resting_on(@pet().diary, occasion)
    .filter(word => @notes.has(word) and not is_known(elder, word) and not is_known(younger, word))
}

// Saves a word's note, or removes it if `note` is none. A word that no pet knows can't have one.
pub fn Family.set_note(edit self, word: Text, note: Note?) {
  claim identical(@pets, old @pets) and @visiting == old @visiting
  claim if is_known(@pets, word) { @notes.get(word) == note }
  claim every other: Text {
    other == word or @notes.get(other) == (old @notes).get(other)
  }

  if note is some(meant) and is_known(@pets, word) {
    @notes[word] = meant
  } else {
    _ = @notes.swap_remove(word)
  }
}

pub fn Family.hatch(edit self) {
  claim @pets == old @pets + [Pet { parent: old @visiting, diary: bring_up(old @pet().diary) }]
  claim @visiting == old @pets.size

  @pets.push(Pet { parent: @visiting, diary: bring_up(@pet().diary) })
  @visiting = @pets.size - 1
}

// Renames a word for every pet. Returns false if the new spelling is taken, since two words would
// then become one.
pub fn Family.rename(edit self, from: Text, to: Text) -> Bool {
  spec before = old @pets
  claim result == (from == to or not has_word(before, to))
  claim result or identical(self, old self)
  claim @visiting == old @visiting and @pets.size == before.size
  claim if result {
    every at in 0..@pets.size { is_respelled(@pets[at].diary, before[at].diary, from, to) }
  }

  // Each note follows its word, and none is left under the old spelling.
  claim every word: Text {
    if result and has_word(before, word) {
      @notes.get(spelling_after(word, from, to)) == (old @notes).get(word)
    }
  }

  claim if result and from != to { not @notes.has(from) }

  // No two words become one, even if no one pet has both.
  claim every a: Text {
    every b: Text {
      if result and has_word(before, a) and has_word(before, b) and a != b {
        spelling_after(a, from, to) != spelling_after(b, from, to)
      }
    }
  }

  // No pet's dictionary changes in anything but that spelling.
  claim if result {
    every at in 0..@pets.size {
      is_translation(
        dictionary(@pets[at].diary),
        dictionary(before[at].diary),
        word => spelling_after(word, from, to),
      )
    }
  }

  if from != to and @pets.any(pet => pet.diary.any(occasion => occasion.words.has(to))) {
    return false
  }

  var renaming = Renaming()
  renaming[from] = to
  prove every pet in @pets {
    is_translation(
      dictionary(renamed(pet.diary, renaming)),
      dictionary(pet.diary),
      word => spelling_after(word, from, to),
    )
  } by {
    one_new_spelling(pet.diary, renaming, from, to)
  }

  @pets = @pets.map(pet => Pet { ..pet, diary: renamed(pet.diary, renaming) })
  if @notes.swap_remove(from) is some(note) { @notes[to] = note }
  true
}

fn is_known(pets: [Pet], word: Text) -> Bool { pets.any(pet => has_heard(pet.diary, word)) }

pub spec fn has_word(pets: [Pet], word: Text) -> Bool {
  any pet in pets {
    any occasion in pet.diary { occasion.words.has(word) }
  }
}

const names: List<Text> = ["Pip", "Moss", "Fig", "Tuft", "Bean", "Juno", "Wisp", "Clover"]

pub fn pet_name(pet: Size) -> Text {
  (name, round) = (names[pet % names.size], pet / names.size)
  if round == 0 { name } else { "{name} {round + 1}" }
}
