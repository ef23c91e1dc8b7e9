// Where a pet's guess and the person's note part company, and what can be done about it.
import ../art/things { Picture }
import ../household
import ../rules/meaning { Meaning }
import ../rules/note { Mistake, Note, full_score, note_for }
import ../scrolling { Sight }
import ../wording { meaning_text }

pub view Verdict(note: Note, guess: Meaning, on.settle: Note, on.put_right) {
  live nearest = note.nearest()

  <div class="verdict" id={Sight.verdict.id} tabindex="-1">
    for mistake in Mistake.all {
      examples = note.examples_of(mistake, guess)
      if not examples.is_empty() {
        <div class="mistake mistake-{mistake.name}">
          <h4>{mistake.label}</h4>
          for scene in examples key scene.thing { <Picture scene={scene}/> }
        </div>
      }
    }
    // Saving can slide a button under the pointer, so the second half of a double click is ignored.
    if note.is_too_subtle() {
      <p class="too-subtle">
        "No pet can think of this. The nearest is "
        <b>{meaning_text(@nearest)}</b>
        ", at {note.score(@nearest)} of {full_score}."
      </p>
      <button on.click={if event.click_count < 2 { on.settle(note_for(@nearest)) }}>
        "Settle for that"
      </button>
    } else if not note.is_understood(guess) {
      <button class="primary" on.click={if event.click_count < 2 { on.put_right() }}>
        "Put {household.name} right"
      </button>
    }
  </div>
}
