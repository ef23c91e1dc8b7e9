// The family that's saved in this browser, and what follows from it.
import json
import storage
import ./rules/diary { Entry, Occasion, without_repeats }
import ./rules/family { Family, Pet, pet_name }
import ./rules/note { Note }

// Counts the changes that other tabs have made.
pub var outside_changes = 0

// Counts those of them that did more than change the notes, which no pet would notice.
pub var outside_pet_changes = 0

// Earlier versions saved here. That family stands in until its next change is saved in `store`.
live old_store = storage.slot("family", Family(), shows_notice: false)

// Of the browser's areas, only `:unsent` outlasts a crash.
live store = storage.slot(
  "family",
  @old_store.value,
  area: :unsent,
  shows_notice: false,
  on.outside_change: hear_outside_change(),
)

pub live is_unreadable = @store.is_unreadable or (@store.found is none and @old_store.is_unreadable)
pub live saved = @store.value
pub live pets = @store.value.pets
pub live visiting = @store.value.visiting
pub live name = pet_name(@visiting)
pub live parent_name = @store.value.pet().parent.map(pet_name) else "Its parent"
pub live occasions = @store.value.pet().diary
pub live entries = diary.dictionary(@occasions)
pub live notes = @store.value.notes

// The pets and the one that's out, as they were after the latest change from any tab.
var last_seen = (@pets, @visiting)

fn hear_outside_change() {
  @outside_changes += 1
  if (@pets, @visiting) != @last_seen { @outside_pet_changes += 1 }
  @last_seen = (@pets, @visiting)
}

pub fn note_on(word: Text) -> Note? { @notes.get(word) }

// The entries for those of the words that the pet knows.
pub fn known(words: [Text]) -> List<Entry> {
  without_repeats(words).filter_map(word => diary.look_up(@occasions, word))
}

// Another tab has changed the family, and this one hadn't yet shown that.
pub data Overtaken {}

// Whether the person's latest change was dropped for that reason.
pub var was_overtaken = false

// Counts all such changes, since the same message may be due twice running.
pub var times_overtaken = 0

pub fn note_overtaken() {
  @was_overtaken = true
  @times_overtaken += 1
}

// Counts the presses that have changed the family since it was last as it is on the device.
pub var unsaved_presses = 0
pub live has_unsaved_changes = @store.has_failed and @unsaved_presses > 0

// A save can fail with nothing to lose, as when a new pet's only lesson has been forgotten again.
fn check_save(before: Family) {
  if not @store.has_failed or is_on_device() {
    @unsaved_presses = 0
  } else if @saved != before {
    @unsaved_presses += 1
  }
}

// Whether a reload would find this same family. After a failed save, neither slot can say.
fn is_on_device() -> Bool {
  texts = [Storage.get(:unsent, "family"), Storage.get(:local, "family")]
  families = texts.filter_map(text => json.try_decode<Family>(try text))
  if families.first() is some(found) { found == @saved } else { @pets == [Pet {}] }
}

// A press is about the pet, the words and the occasions that were on the screen. In any other
// family, it could reach the wrong ones.
fn change<R: Owned>(make_change: pure fn(edit Family) -> R) -> R {
  shown = copy @store.value
  @was_overtaken = false
  outcome = @store.change(it => {
    if it != shown { fail Overtaken {} }
    make_change(edit it)
  }) catch overtaken {
    note_overtaken()
    fail overtaken
  }

  @last_seen = (@pets, @visiting)
  check_save(shown)
  outcome
}

pub fn hear(occasion: Occasion) { change(it => it.hear(occasion)) }
pub fn hatch() { change(it => it.hatch()) }
pub fn visit(pet: Size) { change(it => it.visit(pet)) }
pub fn forget(occasion: Int) { change(it => it.forget(occasion)) }
pub fn rename(from: Text, to: Text) -> Bool { change(it => it.rename(from, to)) }
pub fn set_note(word: Text, note: Note?) { change(it => it.set_note(word, note)) }

pub fn start_over() {
  shown = copy @store.value
  @was_overtaken = false
  @old_store.set(Family())
  @store.set(Family())
  @last_seen = (@pets, @visiting)
  check_save(shown)
}
