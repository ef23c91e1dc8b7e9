// The sentences under the house, which say what has just happened.
import ./rules/diary { Entry, entry_in }
import ./rules/errands { Wish }
import ./rules/guess { Clue, agrees, has_grounds }
import ./rules/house { Thing }
import ./rules/meaning { Meaning, meanings }
import ./wording { meaning_text, quoted }

pub fn greeting(name: Str, word_count: Int) -> Text {
  if word_count == 0 {
    return "This is {name}, who knows no words at all. Pick something in the house, make up a word, and point, feed or play."
  }

  "{name} is pleased to see you, and knows {word_count.with_noun("word", "words")}."
}

// Reports on the first of the words whose guess has changed, or else on the first that's known.
pub fn progress(name: Str, words: [Text], before: [Entry], after: [Entry]) -> Text {
  used = words.filter_map(word => entry_in(after, word))
  changed = used.find_where(entry => entry_in(before, entry.word)?.guess() != entry.guess())
  entry = used.get(changed else 0) else return "{name} blinks."
  (word, guess) = (quoted([entry.word]), meaning_text(entry.guess()))

  earlier = entry_in(before, entry.word)
    else return "A new word! {name} supposes that {word} means {guess}."
  if entry.is_sure() and not earlier.is_sure() {
    return "Aha! {name} is now sure that {word} means {guess}."
  }

  if earlier.guess() != entry.guess() { return "Oh! Now {name} thinks that {word} means {guess}." }
  if entry.clues.last() is some(latest) and not agrees(entry.guess(), latest) {
    if not could_prevail(latest, entry) {
      return "Hmm. {name} has nothing else to go on, so {word} still seems to mean {guess}. Show it something that is {word}."
    }

    return "Hmm. That goes against what {name} has been told before, so {word} still seems to mean {guess}. Keep at it!"
  }

  "{name} still thinks that {word} means {guess}."
}

// A guess has to fit some use of its word, so no number of noes can overturn the only example.
fn could_prevail(clue: Clue, entry: Entry) -> Bool {
  meanings.any(meaning => agrees(meaning, clue) and has_grounds(meaning, entry.clues))
}

pub fn understanding(name: Str, word: Text, guess: Meaning) -> Text {
  "Understood! {name} takes {quoted([word])} to mean {meaning_text(guess)}, just as you do."
}

pub fn setting_off(name: Str, unknown: [Text]) -> Text {
  if unknown.is_empty() { return "{name} is off like a shot." }
  "{name} has never heard {quoted(unknown)}, but has a go with the rest."
}

pub fn baffled(name: Str, words: [Text]) -> Text {
  "{name} hasn't been taught {quoted(words)}. Point, feed or play while you say it."
}

pub fn reaction_text(name: Str, wish: Wish, offered: Thing) -> Text {
  match wish.react(offered) {
    :just_right => "The {offered.label}! That's just what {name} wanted."
    :near_enough => "{name} was hoping for the {wish.scene.thing.label}, but did ask for {quoted(wish.phrase())}. The {offered.label} it is."
    :refused(word) => "{name} doesn't think that the {offered.label} is {quoted([word])}."
  }
}
