// Keeps the family on this device, and knows when a reload would lose some of it.
import json
import page
import storage
import ./other_tabs
import ./rules/family { Family }

const family_key = "family"

// Of the browser's areas, only this one outlasts a crash.
const area = page.StorageArea.unsent

// Earlier versions saved here. That family stands in until its next change is saved in `area`.
const old_area = page.StorageArea.local

live old_store = storage.slot(family_key, Family(), area: old_area, shows_notice: false)

live store = storage.slot(
  family_key,
  @old_store.value,
  area: area,
  shows_notice: false,
  on.outside_change: other_tabs.hear_change(),
)

// Counts the presses that have changed the family since it was last as it is on the device.
var presses_since_save = 0

pub live family = @store.value
pub live is_unreadable = @store.is_unreadable or (@store.found is none and @old_store.is_unreadable)
pub live unsaved_presses = if @store.has_failed { @presses_since_save } else { 0 }

// `make_change` is given the newest family, which another tab may only just have saved.
pub fn change<R: Owned, E>(make_change: pure fn(edit Family) -> R fails E) -> R fails E {
  @store.change(make_change)
}

pub fn wipe() {
  @old_store.set(Family())
  @store.set(Family())
}

pub fn count_press_if_unsaved(before: Family) {
  if not @store.has_failed or is_on_device() {
    @presses_since_save = 0
  } else if @family != before {
    @presses_since_save += 1
  }
}

// A save can fail with nothing to lose, as when a new pet's only lesson has been forgotten again.
// Neither slot can then say what a reload would find, so this reads the device as a reload would.
fn is_on_device() -> Bool {
  for place in [area, old_area] {
    if Storage.get(place, family_key) is some(text)
        and json.try_decode<Family>(text) is some(found) {
      return found == @family
    }
  }

  // With nothing to read, a reload would start a new family.
  @family.is_new()
}
