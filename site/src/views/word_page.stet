// One word's page of the dictionary, with the occasions that its guess rests on.
import icons { Icon }
import widgets/dialog
import ../art/things { Picture }
import ../household
import ../play
import ../rules/diary { Entry }
import ../rules/guess { Clue, agrees }
import ../rules/meaning { Meaning }
import ../wording { meaning_text, occasion_text, quoted, scene_text }
import ./dictionary { Pictures }

pub view WordPage(entry: Entry, on.close) {
  <dialog.Dialog class="word-page" aria-label="The word {entry.word}" on.close={on.close()}>
    <header>
      <h2>{entry.word}</h2>
      <button class="ghost icon" aria-label="Close" on.click={on.close()}>
        <Icon name={icons.x}/>
      </button>
    </header>
    <section>
      <p class="belief">
        "{household.name} {if entry.is_sure() { "is sure" } else { "thinks" }} it means "
        <b>{meaning_text(entry.guess())}</b> "."
      </p>
      <Pictures entry={entry}/>
    </section>
    <section>
      <h3>"Because"</h3>
      <ol class="occasions" tabindex="-1">
        for clue in entry.clues key clue.occasion { <Reason clue={clue} guess={entry.guess()}/> }
      </ol>
    </section>
    if not entry.is_sure() {
      <section>
        <h3>"These fit just as well"</h3>
        <ul class="rivals">
          for rival in entry.tied[1..] key rival { <li class="badge">{meaning_text(rival)}</li> }
        </ul>
        <button
          on.click={
            on.close()
            play.invite_question(entry.word)
          }
        >
          "Let {household.name} ask about {quoted([entry.word])}"
        </button>
      </section>
    }
  </dialog.Dialog>
}

view Reason(clue: Clue, guess: Meaning) {
  occasion = household.occasions.get(clue.occasion) else return

  <li class.denied={not clue.applies}>
    <Picture scene={clue.scene} label={scene_text(clue.scene)}/>
    <p>
      {occasion_text(occasion, household.parent_name)}
      if not agrees(guess, clue) {
        <small class="warning">"This one doesn't fit, but it's outvoted."</small>
      }
    </p>
  </li>
}
