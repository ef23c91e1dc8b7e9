// What the pet is waiting to hear from the person.
import ./rules/diary { Entry }
import ./rules/errands { Wish }
import ./rules/guess { Question }
import ./rules/house { Scene }
import ./rules/note { Note }
import ./rules/renaming { filter_translation, is_translation }

pub type Prompt =
  | nothing
  | question(word: Text, asked: Question)
  | fetched(scene: Scene, words: List<Text>)
  // A "no" to a whole phrase doesn't say which word was wrong, so the pet tries them in turn.
  | which_word(scene: Scene, word: Text, later: List<Text>)
  | wishing(Wish)
  // This example comes from the person's note, and not from any doubt of the pet's.
  | putting_right(scene: Scene, word: Text, note: Note)

// The words that the pet will say, now or in the questions that follow.
pub fn Prompt.words(self) -> List<Text> {
  match self {
    :nothing => []
    :question(word, _) | :putting_right(_, word, _) => [word]
    :fetched(_, words) => words
    :which_word(_, word, later) => [word].list() + later
    :wishing(wish) => wish.phrase()
  }
}

// A pet asks about the words that it has just heard, and then about its newest doubts.
pub fn next_question(entries: [Entry], just_heard: [Text]) -> Prompt {
  claim (result is :question(..)) == entries.any(entry => entry.tied.size > 1)
  claim result is :question(..) | :nothing
  claim if result is :question(word, asked) {
    any entry in entries {
      entry.word == word
        and entry.tied.has(asked.if_yes)
        and entry.tied.has(asked.if_no)
        and asked.if_yes.fits(asked.scene)
        and not asked.if_no.fits(asked.scene)
    }
  }

  doubted = entries.filter(entry => not entry.is_sure()).reversed()
  entry = (doubted.first_where(entry => just_heard.has(entry.word)) else doubted.first())
    else return :nothing
  :question(
    entry.word,
    guess.question(entry.tied) else panic("no two meanings fit the same scenes"),
  )
}

// With new spellings, the pet asks about the same word, and holds up the same example.
pub proof fn renaming_keeps_the_next_question(
  after: [Entry],
  before: [Entry],
  spelling: pure fn(Text) -> Text,
  just_heard: [Text],
  heard_after: [Text],
) {
  require is_translation(after, before, spelling) and heard_after == just_heard.map(spelling)
  require every entry in before {
    every word in just_heard {
      if spelling(word) == spelling(entry.word) { word == entry.word }
    }
  }

  spec now = next_question(after, heard_after)
  claim match next_question(before, just_heard) {
    :question(word, asked) =>
      now is :question(new_word, new_asked) and new_word == spelling(word) and new_asked == asked
    else => now is :nothing
  }

  filter_translation(after, before, spelling, entry => not entry.is_sure())
  spec doubted_after = after.filter(entry => not entry.is_sure()).reversed()
  spec doubted_before = before.filter(entry => not entry.is_sure()).reversed()
  prove is_translation(doubted_after, doubted_before, spelling)
  prove every at in 0..doubted_before.size {
    heard_after.has(doubted_after[at].word) == just_heard.has(doubted_before[at].word)
  }
}

// It's none when there are no words left to try.
pub fn word_by_word(scene: Scene, words: [Text]) -> Prompt? {
  :which_word(scene, try words.first(), words[1..])
}
