// Choosing the examples that put a pet right. Unlike the pet's own questions, these draw on the
// person's note. The pet still learns from nothing but the answers.
import ./diary { Entry }
import ./guess { Clue, has_grounds, misses }
import ./house { Scene, no_scene_is_left_out, scenes }
import ./meaning { Meaning, meanings }
import ./note { Note }

pub fn helpful_example(entry: Entry, note: Note) -> Scene? {
  claim (result is none) == (note.is_understood(entry.guess()) or note.is_too_subtle())
  claim if result is some(scene) {
    if has_grounds(note.nearest(), entry.clues) {
      entry.guess().fits(scene) != note.covers(scene)
    } else {
      note.covers(scene)
    }
  }

  if note.is_understood(entry.guess()) or note.is_too_subtle() { return none }
  meant = note.nearest()

  // A pet won't consider a meaning until it has had a yes for it. After that, each true answer is a
  // vote against the current guess.
  helpful = if has_grounds(meant, entry.clues) {
    scenes.filter(scene => entry.guess().fits(scene) != meant.fits(scene))
  } else {
    scenes.filter(scene => meant.fits(scene))
  }

  proof no_scene_is_left_out()
  prove every scene: Scene { meant.fits(scene) == note.covers(scene) }
  prove any scene: Scene { entry.guess().fits(scene) != note.covers(scene) }
  prove note.covers(Scene { deed: :feed, thing: note.things[0] })
    or note.covers(Scene { deed: :play, thing: note.things[0] })
  prove not helpful.is_empty()

  // Any of those would do. A fresh one is less dull, and a telling one saves answers.
  rivals = rivals_of(meant, entry.clues)
  helpful.max_by(scene => (-times_shown(scene, entry.clues), ground_gained(scene, meant, rivals)))
}

fn times_shown(scene: Scene, clues: [Clue]) -> Int { clues.count(clue => clue.scene == scene) }

// `lead` is how many more votes it would take for the intended meaning to beat this one.
data Rival { meaning: Meaning, lead: Int }

fn rivals_of(meant: Meaning, clues: [Clue]) -> List<Rival> {
  against = misses(meant, clues)
  meanings
    .map(meaning => Rival { meaning, lead: against - misses(meaning, clues) + 1 })
    .filter(rival => rival.lead > 0)
}

fn ground_gained(scene: Scene, meant: Meaning, rivals: [Rival]) -> Int {
  answer = meant.fits(scene)
  rivals.sum(rival => if rival.meaning.fits(scene) != answer { rival.lead } else { 0 })
}
