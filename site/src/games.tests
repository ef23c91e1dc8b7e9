// Generated games, and a plain tally of what each pet has heard in them.
import test_tabs { BrowserTab, css, role, wait }
import ./page_steps { fetch, give, submit_spelling, teach, write_note }
import ./rules/family { pet_name }
import ./rules/helpers { things_shaped }
import ./rules/house { Shape, Thing }

// A place in a language of four words. With so few, moves often meet on the same one.
pub type Slot = Int where 0 <= it <= 3
pub type Verb = point | feed | play

pub type Move =
  | say(Slot, Slot, Verb, Thing)
  | fetch(Slot, Slot, verdict: Bool?)
  | answer(is_yes: Bool)
  | ask_what_it_wants
  | give(Thing)
  | leave_alone
  | hatch
  | visit(pet: u8)
  | forget(Slot, is_latest: Bool)
  | rename(from: Slot, to: Slot)
  | reload
  | note(Slot, Shape, puts_right: Bool)
  | remove_note(Slot)

// `pets` has, for each pet, a word for each occasion when it was said to that pet.
pub data Tally { pets: List<List<Text>> = [[]], out: Int = 0, noted: List<Text> = [] }

pub fn Tally.known(self) -> Set<Text> { Set.of(@pets[@out]) }

// Makes the move if the tally says that it can be made, and leaves the dictionary showing.
pub fn make(move: Move, tab: BrowserTab, language: [Text], edit tally: Tally) {
  match move {
    :say(first, second, verb, thing) => {
      label = match verb {
        :point => "Point"
        :feed => "Feed"
        :play => "Play"
      }

      teach(tab, "{language[first]} {language[second]}", label, thing.label)
      tally.pets[tally.out].push(language[first])
      if second != first { tally.pets[tally.out].push(language[second]) }
    }
    :fetch(first, second, verdict) => {
      fetch(tab, "{language[first]} {language[second]}")
      if verdict is some(is_yes) {
        wait(3s)
        answer(tab, is_yes)
      }
    }
    :answer(is_yes) => answer(tab, is_yes)
    :ask_what_it_wants => tab.click("What do you want?")
    :give(thing) => {
      tab.click("What do you want?")
      wait(1s)
      if tab.is_visible("Pick the thing that you think it means.") { give(tab, thing.label) }
    }
    :leave_alone => {
      if tab.is_visible("Later") { tab.click("Later") }
      wait(31s)
    }
    :hatch => {
      tab.click("Family")
      if not tab.is_disabled("Hatch an egg") {
        tab.click("Hatch an egg")
        tally.pets.push(tally.known().keys())
        tally.out = tally.pets.size - 1
      }

      open_dictionary(tab)
    }
    :visit(pet) => {
      tally.out = Int(pet) % tally.pets.size
      tab.click("Family")
      tab.click("Play with {pet_name(tally.out)}")
      open_dictionary(tab)
    }
    :forget(slot, is_latest) => forget(tab, language[slot], is_latest, edit tally)
    :rename(from, to) => rename(tab, language[from], language[to], edit tally)
    :reload => tab.reload()
    :note(slot, shape, puts_right) => note(tab, language[slot], shape, puts_right, edit tally)
    :remove_note(slot) => remove_note(tab, language[slot], edit tally)
  }
}

fn answer(tab: BrowserTab, is_yes: Bool) {
  if tab.is_visible("Yes") {
    tab.click(if is_yes { "Yes" } else { "No" })
  }
}

// The tab's label has the pet's name in it.
fn open_dictionary(tab: BrowserTab) { tab.click(css("[role=tab]:first-child")) }

fn forget(tab: BrowserTab, word: Text, is_latest: Bool, edit tally: Tally) {
  if not tally.known().has(word) { return }
  tab.click(role(:button, word))
  row = if is_latest { ".occasions li:last-child" } else { ".occasions li:first-child" }

  // Only a lesson reads "You said “nom wug” while…". An answer doesn't count as hearing a word.
  known_before = tally.known()
  if tab.texts(css("{row} p"))[0].cut_text("” while ") is (opening, some(_)) {
    for said in Set.of((opening.cut_text("“").1 else "").words().list()) {
      edit heard = tally.pets[tally.out]
      heard.remove(heard.find(said) else panic("the page lists a lesson that wasn't given"))
    }
  }

  tab.click(css("{row} button"))
  expect tab.is_visible("Forget it") == (tally.known() != known_before)
  if tab.is_visible("Forget it") { tab.click("Forget it") }
  if tally.known().has(word) { tab.click("Close") }
  tally.noted = tally.noted.filter(noted => tally.pets.any(heard => heard.has(noted)))
}

fn rename(tab: BrowserTab, from: Text, to: Text, edit tally: Tally) {
  if not tally.known().has(from) { return }
  tab.click(role(:button, from))
  submit_spelling(tab, to)

  is_taken = from != to and tally.pets.any(heard => heard.has(to))
  expect tab.is_visible(css("dialog form [role=alert]")) == is_taken
  if not is_taken {
    tally.pets = tally.pets.map(heard => heard.map(word => if word == from { to } else { word }))
    tally.noted = tally.noted.map(word => if word == from { to } else { word })
  }

  tab.click("Close")
}

fn note(tab: BrowserTab, word: Text, shape: Shape, puts_right: Bool, edit tally: Tally) {
  if not tally.known().has(word) { return }
  write_note(tab, word, things_shaped(shape), "whatever we do")
  tally.noted.push(word)
  offer = role(:button, "Put {pet_name(tally.out)} right")
  tab.click(if puts_right and tab.is_visible(offer) { offer } else { "Close" })
}

fn remove_note(tab: BrowserTab, word: Text, edit tally: Tally) {
  if not tally.known().has(word) or not tally.noted.has(word) { return }
  tab.click(role(:button, word))
  tab.click("Remove note")
  tab.click("Close")
  tally.noted.retain(noted => noted != word)
}
