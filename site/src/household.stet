// The family as the page reads it, and the changes that the page can make to it.
import ./other_tabs { Overtaken }
import ./rules/diary { Entry, Occasion, without_repeats }
import ./rules/family { Family, pet_name }
import ./rules/note { Note }
import ./saving

pub live saved = saving.family
pub live pets = saving.family.pets
pub live visiting = saving.family.visiting
pub live name = pet_name(@visiting)
pub live parent_name = saving.family.pet().parent.map(pet_name) else "Its parent"
pub live occasions = saving.family.pet().diary
pub live entries = diary.dictionary(@occasions)
pub live notes = saving.family.notes

pub fn note_on(word: Text) -> Note? { @notes.get(word) }
pub fn entry_for(word: Text) -> Entry? { diary.entry_in(@entries, word) }

// The entries for those of the words that the pet knows.
pub fn known(words: [Text]) -> List<Entry> {
  without_repeats(words).filter_map(word => entry_for(word))
}

pub fn hear(occasion: Occasion) { change(it => it.hear(occasion)) }
pub fn hatch() { change(it => it.hatch()) }
pub fn visit(pet: Size) { change(it => it.visit(pet)) }
pub fn forget(occasion: Int) { change(it => it.forget(occasion)) }
pub fn rename(from: Text, to: Text) -> Bool { change(it => it.rename(from, to)) }
pub fn set_note(word: Text, note: Note?) { change(it => it.set_note(word, note)) }

// This wipes whatever is there, so no other tab can overtake it.
pub fn start_over() {
  shown = copy @saved
  saving.wipe()
  finish_change(shown)
}

// A press is about the pet, the words and the occasions that were on the screen. In any other
// family, it could reach the wrong ones.
fn change<R: Owned>(make_change: pure fn(edit Family) -> R) -> R {
  shown = copy @saved
  outcome = saving.change(it => {
    if it != shown { fail Overtaken {} }
    make_change(edit it)
  }) catch overtaken {
    other_tabs.count_overtaken_press()
    fail overtaken
  }

  finish_change(shown)
  outcome
}

fn finish_change(before: Family) {
  other_tabs.record_own_change()
  saving.count_press_if_unsaved(before)
}
