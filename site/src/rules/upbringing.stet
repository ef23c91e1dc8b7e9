// How a parent teaches its baby. No meaning is copied across: the baby gets occasions, as its
// parent did, and learns from them in the same way.
import ./diary { Entry, Occasion, Telling, clues_in, dictionary, has_heard, look_up }
import ./guess { consistent_teaching_works, question }
import ./house { Scene, scenes }
import ./meaning { meanings }

// The diary that a baby starts life with.
pub fn bring_up(parent: [Occasion]) -> List<Occasion> {
  // The baby is sure of whatever its parent guesses, right or wrong.
  claim every entry in dictionary(parent) { has_learned(result, entry) }
  claim every occasion in result {
    every word in occasion.words { has_heard(parent, word) }
  }

  entries = dictionary(parent)
  var baby = List<Occasion>()
  for at, entry in entries {
    // Teaching one word leaves the earlier ones as they were learned.
    invariant every done in entries[..at] { has_learned(baby, done) }
    invariant every other in entries { is_true_to(baby, other) }

    teach(edit baby, entry)
  }

  baby
}

pub spec fn has_learned(baby: [Occasion], taught: Entry) -> Bool {
  look_up(baby, taught.word)?.tied == [taught.guess()]
}

// All that the baby has been told about this word is what its parent believes.
spec fn is_true_to(baby: [Occasion], taught: Entry) -> Bool {
  every occasion in baby {
    if occasion.words.has(taught.word) {
      taught.guess().fits(occasion.scene) == (occasion.telling != :no)
    }
  }
}

spec fn only_adds(before: [Occasion], after: [Occasion], word: Text) -> Bool {
  after.size >= before.size
    and after[..before.size] == before
    and every at in before.size..after.size { after[at].words == [word] }
}

// The parent shows one example, and then answers questions until the baby has none left.
fn teach(edit baby: List<Occasion>, taught: Entry) {
  proved require meanings.has(taught.guess()) and is_true_to(baby, taught)
  claim has_learned(baby, taught) and is_true_to(baby, taught)
  claim only_adds(old baby, baby, taught.word)
  claim every other: Text {
    if other != taught.word { clues_in(baby, other) == clues_in(old baby, other) }
  }

  baby.push(lesson(taught, :said, proudest_example(taught)))
  loop {
    invariant is_true_to(baby, taught) and only_adds(old baby, baby, taught.word)

    learned = look_up(baby, taught.word) else panic("the baby has just heard this word")
    proof consistent_teaching_works(taught.guess(), learned.clues)
    if learned.is_sure() { return }
    asked = question(learned.tied) else panic("no two meanings fit the same scenes")
    answer: Telling = if taught.guess().fits(asked.scene) { :yes } else { :no }
    baby.push(lesson(taught, answer, asked.scene))
  }
}

fn lesson(taught: Entry, telling: Telling, scene: Scene) -> Occasion {
  Occasion { teacher: :parent, telling, scene, words: [taught.word] }
}

// Given the choice, a parent shows off an example that it thought of by itself.
fn proudest_example(taught: Entry) -> Scene {
  fitting = scenes.filter(scene => taught.guess().fits(scene))
  fitting.min_by(scene => taught.was_shown(scene.thing)) else panic("every meaning fits something")
}
