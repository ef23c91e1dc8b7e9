// How a pet works out one word. All that it's given is a list of clues, which don't say what the
// word is, so no spelling can make a difference here.
import ./house { Scene, scenes }
import ./meaning { Meaning, can_be_told_apart, meanings, no_two_meanings_are_alike }

// The word applied to this scene, or the pet was told that it didn't. `occasion` is the place in
// the pet's diary where that happened.
pub data Clue { occasion: Int, scene: Scene, applies: Bool }

pub fn agrees(meaning: Meaning, clue: Clue) -> Bool { meaning.fits(clue.scene) == clue.applies }

pub fn misses(meaning: Meaning, clues: [Clue]) -> Int {
  clues.count(clue => not agrees(meaning, clue))
}

// Being told only what a word isn't gives no grounds for any meaning.
pub fn has_grounds(meaning: Meaning, clues: [Clue]) -> Bool {
  clues.any(clue => clue.applies and meaning.fits(clue.scene))
}

// The meanings that fit best, with the pet's guess first. People slip and change their minds, so
// these are the ones with the fewest clues against them, which needn't be none.
pub fn best_meanings(clues: [Clue]) -> List<Meaning> {
  claim every meaning in result { meanings.has(meaning) and has_grounds(meaning, clues) }
  claim every meaning in result { is_unbeaten(meaning, clues) }
  claim every meaning in meanings {
    if has_grounds(meaning, clues) and is_unbeaten(meaning, clues) { result.has(meaning) }
  }

  claim result.is_empty() == not clues.any(clue => clue.applies)

  // A tie keeps the order of `meanings`, so the guess is the fussiest, and none is there twice.
  claim result
    == meanings.filter(meaning => has_grounds(meaning, clues) and is_unbeaten(meaning, clues))

  grounded = meanings.filter(meaning => has_grounds(meaning, clues))
  best = grounded.min_by(meaning => misses(meaning, clues)) else return []
  fewest = misses(best, clues)
  proof filter_twice(
    meanings,
    meaning => has_grounds(meaning, clues),
    meaning => misses(meaning, clues) == fewest,
    meaning => has_grounds(meaning, clues) and is_unbeaten(meaning, clues),
  )
  grounded.filter(meaning => misses(meaning, clues) == fewest)
}

pub spec fn is_unbeaten(meaning: Meaning, clues: [Clue]) -> Bool {
  every other in meanings {
    if has_grounds(other, clues) { misses(meaning, clues) <= misses(other, clues) }
  }
}

// Someone who uses a word consistently is never given up on, and is never contradicted.
pub proof fn consistent_teaching_works(intended: Meaning, clues: [Clue]) {
  require meanings.has(intended) and clues.any(clue => clue.applies)
  require every clue in clues { agrees(intended, clue) }

  claim best_meanings(clues).has(intended)
  claim every meaning in best_meanings(clues) {
    every clue in clues { agrees(meaning, clue) }
  }
}

// An example to hold up, and a meaning that each answer would leave standing.
pub data Question { scene: Scene, if_yes: Meaning, if_no: Meaning }

// The example that splits the tied meanings most evenly, so that few questions are needed.
pub fn question(tied: [Meaning]) -> Question? {
  claim if result is some(asked) {
    tied.has(asked.if_yes)
      and asked.if_yes.fits(asked.scene)
      and tied.has(asked.if_no)
      and not asked.if_no.fits(asked.scene)
  }

  claim if result is none {
    every a in tied {
      every b in tied {
        every scene in scenes { a.fits(scene) == b.fits(scene) }
      }
    }
  }

  questions = scenes.filter_map(scene => question_about(scene, tied))
  questions.min_by(asked => unevenness(asked.scene, tied))
}

fn question_about(scene: Scene, tied: [Meaning]) -> Question? {
  Question {
    scene,
    if_yes: try tied.first_where(meaning => meaning.fits(scene)),
    if_no: try tied.first_where(meaning => not meaning.fits(scene)),
  }
}

fn unevenness(scene: Scene, tied: [Meaning]) -> Int {
  (2 * tied.count(meaning => meaning.fits(scene)) - tied.size).abs()
}

proof fn filter_twice<T: Exact>(xs: [T], f: fn(T) -> Bool, g: fn(T) -> Bool, both: fn(T) -> Bool) {
  require every x in xs { both(x) == (f(x) and g(x)) }

  claim identical(xs.filter(f).filter(g), xs.filter(both))
}

// However muddled the teaching was, a tie always has an example that tells its meanings apart.
pub proof fn every_tie_has_a_question(clues: [Clue]) {
  claim (question(best_meanings(clues)) is not none) == (best_meanings(clues).size > 1)

  no_two_meanings_are_alike()
  filtered_stay_apart(
    meanings,
    meaning => has_grounds(meaning, clues) and is_unbeaten(meaning, clues),
  )
  spec tied = best_meanings(clues)
  prove can_be_told_apart(tied)
  if tied.size > 1 {
    prove any scene in scenes { tied[1].fits(scene) != tied[0].fits(scene) }
  }
}

proof fn filtered_stay_apart(list: [Meaning], keep: pure fn(Meaning) -> Bool) {
  require can_be_told_apart(list)

  claim can_be_told_apart(list.filter(keep))

  if list.size > 0 {
    spec last = list.size - 1
    filtered_stay_apart(list[..last], keep)
    prove list == list[..last] + [list[last]]
  }
}
