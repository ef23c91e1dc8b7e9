// What the pet is waiting to hear from the person.
import ./rules/diary { Entry }
import ./rules/guess { Question }

pub type Prompt = nothing | question(word: Text, asked: Question)

// A pet asks about the words that it has just heard, and then about its newest doubts.
pub fn next_question(entries: [Entry], just_heard: [Text]) -> Prompt {
  doubted = entries.filter(entry => not entry.is_sure()).reversed()
  entry = (doubted.first_where(entry => just_heard.has(entry.word)) else doubted.first())
    else return :nothing
  :question(
    entry.word,
    guess.question(entry.tied) else panic("no two meanings fit the same scenes"),
  )
}
