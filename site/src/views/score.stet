// How near a guess comes to the person's note. A word with no note has no score.
import ../household
import ../rules/meaning { Meaning }
import ../wording { score_text }

pub view Score(word: Text, guess: Meaning) {
  note = household.note_on(word) else return

  <span class="badge score {if note.is_understood(guess) { "success" } else { "warning" }}">
    {score_text(note, guess)}
  </span>
}
