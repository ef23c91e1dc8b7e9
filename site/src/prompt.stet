// What the pet is waiting to hear from the person.
import ./rules/diary { Entry }
import ./rules/errands { Wish }
import ./rules/guess { Question }
import ./rules/house { Scene }

pub type Prompt =
  | nothing
  | question(word: Text, asked: Question)
  | fetched(scene: Scene, words: List<Text>)
  // A "no" to a whole phrase doesn't say which word was wrong, so the pet tries them in turn.
  | which_word(scene: Scene, word: Text, later: List<Text>)
  | wishing(Wish)

// A pet asks about the words that it has just heard, and then about its newest doubts.
pub fn next_question(entries: [Entry], just_heard: [Text]) -> Prompt {
  claim (result is :question(..)) == entries.any(entry => entry.tied.size > 1)
  claim if result is :question(word, asked) {
    any entry in entries {
      entry.word == word
        and entry.tied.has(asked.if_yes)
        and entry.tied.has(asked.if_no)
        and asked.if_yes.fits(asked.scene)
        and not asked.if_no.fits(asked.scene)
    }
  }

  doubted = entries.filter(entry => not entry.is_sure()).reversed()
  entry = (doubted.first_where(entry => just_heard.has(entry.word)) else doubted.first())
    else return :nothing
  :question(
    entry.word,
    guess.question(entry.tied) else panic("no two meanings fit the same scenes"),
  )
}

// It's none when there are no words left to try.
pub fn word_by_word(scene: Scene, words: [Text]) -> Prompt? {
  :which_word(scene, try words.first(), words[1..])
}
