// Which word, if any, a change to the family has got understood.
import ./diary { Occasion, has_heard, look_up }
import ./family { Family }
import ./forgetting { forgetting_spares_other_words, without }
import ./house { Thing }
import ./note { Note, same_answers }

// Whether the word is "Understood" for the pet that's out.
pub fn understands(family: Family, word: Text) -> Bool {
  claim result == agrees_on_everything(family, word)

  note = family.notes.get(word) else return false
  entry = look_up(family.pet().diary, word) else return false
  note.is_understood(entry.guess())
}

spec fn agrees_on_everything(family: Family, word: Text) -> Bool {
  family.notes.get(word) is some(note)
    and look_up(family.pets[family.visiting].diary, word) is some(entry)
    and every thing: Thing { same_answers(note, entry.tied[0], thing) }
}

spec fn is_won(word: Text, before: Family, after: Family) -> Bool {
  agrees_on_everything(after, word) and not agrees_on_everything(before, word)
}

// The first word of the phrase that's understood now, and wasn't before.
pub fn breakthrough(phrase: [Text], before: Family, after: Family) -> Text? {
  claim result == phrase.first_where(word => is_won(word, before, after))

  // The pet is never made to cheer a word that it hasn't heard, or to cheer when nothing happened.
  claim if result is some(word) { has_heard(after.pet().diary, word) }
  claim if identical(before, after) { result is none }

  phrase.first_where(word => understands(after, word) and not understands(before, word))
}

// These three say that a press can only get the words of its own phrase understood, so looking at
// those misses none. Each requires what Family's method for that press claims.
pub proof fn hearing_wins_no_other_word(
  word: Text,
  heard: Occasion,
  before: Family,
  after: Family,
) {
  require after.pet().diary == before.pet().diary + [heard] and after.notes == before.notes

  claim if is_won(word, before, after) { heard.words.has(word) }
}

pub proof fn forgetting_wins_no_other_word(word: Text, at: Int, before: Family, after: Family) {
  require after.pet().diary == without(before.pet().diary, at)
  require after.notes.get(word) is none or after.notes.get(word) == before.notes.get(word)

  spec was_said = before.pet().diary.get(at) is some(forgotten) and forgotten.words.has(word)
  claim if is_won(word, before, after) { was_said }

  if not was_said { forgetting_spares_other_words(before.pet().diary, at, word) }
}

pub proof fn noting_wins_no_other_word(word: Text, noted: Text, before: Family, after: Family) {
  require identical(after.pets, before.pets) and after.visiting == before.visiting
  require word == noted or after.notes.get(word) == before.notes.get(word)

  claim if is_won(word, before, after) { word == noted }
}
