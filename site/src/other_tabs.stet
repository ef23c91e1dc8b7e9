// Follows the changes that the game's other tabs make, and the presses that those overtake.
import ./rules/family { Pet }
import ./saving

// Another tab has changed the family, and this one hadn't yet shown that.
pub data Overtaken {}

// Counts the changes that other tabs have made.
pub var changes = 0

// Counts those of them that did more than change the notes, which no pet would notice.
pub var pet_changes = 0

// Counts the presses that have been overtaken since one last went through.
pub var overtaken_presses = 0

// The pets and the one that's out, as they were after the latest change from any tab.
var last_seen = pets_now()

fn pets_now() -> (List<Pet>, Size) { (saving.family.pets, saving.family.visiting) }

pub fn hear_change() {
  now = pets_now()
  @changes += 1
  if now != @last_seen { @pet_changes += 1 }
  @last_seen = now
}

pub fn count_overtaken_press() { @overtaken_presses += 1 }

pub fn record_own_change() {
  @overtaken_presses = 0
  @last_seen = pets_now()
}
