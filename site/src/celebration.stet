// The celebration of a word that the pet has just understood.
import ./household
import ./narration
import ./rules/breakthrough { breakthrough }
import ./rules/family { Family, pet_name }
import ./rules/meaning { Meaning }

// A busy page runs its timers late, so this leaves something to spare of the five seconds allowed.
const showing_time = 4.5s

pub data Celebration { pet: Size, word: Text, guess: Meaning }

pub var current: Celebration? = none
pub live sentence = @current.map(it => narration.understanding(pet_name(it.pet), it.word, it.guess))

// How many there have been in this tab, which tells one from the next even if they're alike.
pub var count = 0

// Call this once a press has changed the family. Returns the word that's celebrated, if any is.
pub fn consider(phrase: [Text], before: Family) -> Text? {
  claim before show(shown) { last breakthrough returned found and found == shown }
  claim show.calls.size == if result is none { 0 } else { 1 }
  claim last breakthrough returned found and found == result

  // Celebrating saves nothing, so it can't add an occasion or change a score.
  claim never uses household.change
  claim never uses household.start_over

  word = try breakthrough(phrase, before, household.saved)
  show(word)
  word
}

action show(word: Text) {
  restart if running

  entry = household.entry_for(word) else panic("the pet that's out knows this word")
  @current = Celebration { pet: household.visiting, word, guess: entry.guess() }
  @count += 1
  await sleep(showing_time)
  @current = none
}

// The word may slip, or any tab may change its spelling, its note or which pet is out.
task end_early {
  run while @current is some(it) and not is_still_true(it)

  @current = none
}

fn is_still_true(it: Celebration) -> Bool {
  it.pet == household.visiting
    and household.entry_for(it.word)?.guess() == it.guess
    and household.note_on(it.word) is some(note)
    and note.is_understood(it.guess)
}
