// Putting words to use: fetching what's asked for, and asking for things.
import ./diary { Entry, Occasion, dictionary, has_heard, look_up }
import ./house { Deed, Scene, Thing, scenes }
import ./renaming { filter_translation, is_translation }

part errands_renamed

// How many of the words fit a scene, going by the pet's guesses.
pub fn words_fitting(entries: [Entry], scene: Scene) -> Int {
  entries.count(entry => entry.guess().fits(scene))
}

fn times_shown(entries: [Entry], thing: Thing) -> Int {
  entries.count(entry => entry.was_shown(thing))
}

// What a pet brings when it hears these words. It doesn't eat or play unless the words call for
// that, and it likes to try a thing that it hasn't been shown, which is how its mistakes come out.
pub fn fetch(entries: [Entry], luck: u32) -> Scene? {
  claim (result is none) == entries.is_empty()

  // This counts for itself, so that a slip in `words_fitting` can't change the claim too.
  claim if result is some(brought) {
    every scene in scenes {
      entries.count(entry => entry.guess().fits(scene))
        <= entries.count(entry => entry.guess().fits(brought))
    }
  }

  // It never brings the wrong thing when there's a right one.
  claim every right in scenes {
    if result is some(brought) and entries.all(entry => entry.guess().fits(right)) {
      entries.all(entry => entry.guess().fits(brought))
    }
  }

  if entries.is_empty() { return none }
  best = scenes.max_by(scene => words_fitting(entries, scene)) else panic("the house is empty")
  most = words_fitting(entries, best)
  fitting = scenes.filter(scene => words_fitting(entries, scene) == most)
  fitting.min_by(
    scene => (scene.deed != :point, times_shown(entries, scene.thing), shuffled(scene, luck))
  )
}

// A place in an order that's different for each `luck`.
fn shuffled(scene: Scene, luck: u32) -> u32 {
  mixed = (luck +% u32(Int(scene.thing)) *% 0x9e3779b9) *% 0x85ebca6b
  (mixed ^ (mixed >> 15)) *% 0xc2b2ae35
}

// What a pet would like, and the words that it asks with.
pub data Wish { scene: Scene, words: List<Entry> }

pub fn Wish.phrase(self) -> List<Text> { @words.map(entry => entry.word) }

const longest_wish = 3

fn is_treat(scene: Scene) -> Bool {
  match scene.deed {
    :point => false
    :feed => scene.thing.is_food
    :play => not scene.thing.is_food
  }
}

// It's none if the pet has no word for anything that it might want.
pub fn wish(diary: [Occasion], luck: u32) -> Wish? {
  claim (result is not none) == any scene in scenes {
    is_meal_or_game(scene) and any entry in dictionary(diary) { singles_out(entry, scene) }
  }

  claim if result is some(wished) { is_meal_or_game(wished.scene) }
  claim if result is some(wished) {
    wished.words.size > 0 and every entry in wished.words {
      has_heard(diary, entry.word)
        and look_up(diary, entry.word) == entry
        and entry.guess().fits(wished.scene)
    }
  }

  // These two only restate the code, for the proof in errands_renamed.stet.
  claim result?.scene == wishable(dictionary(diary)).min_by(scene => shuffled(scene, luck))
  claim if result is some(wished) { wished.words == description(wished.scene, dictionary(diary)) }

  entries = dictionary(diary)
  sayable = scenes.filter(scene => is_treat(scene) and not describe(scene, entries).is_empty())
  prove sayable == wishable(entries) by { unfold wishable(entries) }
  scene = try sayable.min_by(scene => shuffled(scene, luck))
  Wish { scene, words: describe(scene, entries) }
}

// This is kept apart from `is_treat`, so that a slip there can't change the claims too.
pub spec fn is_meal_or_game(scene: Scene) -> Bool {
  scene.deed == if scene.thing.is_food { Deed.feed } else { Deed.play }
}

// A word that fits everything is no use for asking.
pub spec fn singles_out(entry: Entry, wanted: Scene) -> Bool {
  entry.guess().fits(wanted) and not scenes.all(scene => entry.guess().fits(scene))
}

// Picks the word that rules out the most, and then the next, for as long as that helps.
fn describe(wanted: Scene, entries: [Entry]) -> List<Entry> {
  claim every entry in result { entries.has(entry) and entry.guess().fits(wanted) }
  claim result.is_empty() == not entries.any(entry => singles_out(entry, wanted))

  // This one only restates the loop, for the proof in errands_renamed.stet.
  claim result == description(wanted, entries)

  proof unfold description(wanted, entries)
  usable = entries.filter(entry => entry.guess().fits(wanted))
  var words = List<Entry>(), possible = scenes.list()
  for _ in 0..longest_wish {
    invariant possible.size <= scenes.size
    invariant if words.is_empty() {
      possible == scenes
    } else {
      entries.any(entry => singles_out(entry, wanted))
    }

    invariant words + picks(usable, possible, longest_wish - words.size)
      == picks(usable, scenes, longest_wish)

    proof unfold picks(usable, possible, longest_wish - words.size)
    best = usable.min_by(entry => possible.count(scene => entry.guess().fits(scene))) else break
    if possible.all(scene => best.guess().fits(scene)) { break }
    possible.retain(scene => best.guess().fits(scene))
    words.push(best)
  }

  words
}

pub type Reaction = just_right | near_enough | refused(word: Text)

// A literal pet takes whatever it asked for, even if that isn't what it had in mind.
pub fn Wish.react(self, offered: Thing) -> Reaction {
  spec given = Scene { deed: @scene.deed, thing: offered }
  claim (result is :refused(_)) == @words.any(entry => not entry.guess().fits(given))
  claim if result is :refused(word) {
    @words.any(entry => entry.word == word and not entry.guess().fits(given))
  }

  claim if result is not :refused(_) { (result == :just_right) == (offered == @scene.thing) }

  scene = Scene { ..@scene, thing: offered }
  if @words.first_where(entry => not entry.guess().fits(scene)) is some(unmet) {
    return :refused(unmet.word)
  }

  if offered == @scene.thing { :just_right } else { :near_enough }
}

// A wish can always be granted, and a refusal never sends the person after the wrong word: the one
// that's blamed is a word that the pet has heard, and doesn't use for the gift.
pub proof fn wishes_are_fair(diary: [Occasion], luck: u32, offered: Thing) {
  claim if wish(diary, luck) is some(wished) { wished.react(wished.scene.thing) == :just_right }
  claim if wish(diary, luck) is some(wished) and wished.react(offered) is :refused(word) {
    look_up(diary, word) is some(entry)
      and not entry.guess().fits(Scene { deed: wished.scene.deed, thing: offered })
  }
}
