// One word's page of the dictionary, with the occasions that its guess rests on.
import icons { Icon }
import widgets/dialog
import ../art/things { Picture }
import ../household
import ../other_tabs
import ../play
import ../rules/diary { Entry }
import ../rules/forgetting { words_resting_on }
import ../rules/guess { Clue, agrees }
import ../rules/meaning { Meaning }
import ../rules/phrase { read_phrase }
import ../wording { loss_text, meaning_text, occasion_text, quoted }
import ./alerts { OvertakenAlert }
import ./dictionary { Pictures }
import ./fanfare { Fanfare }
import ./note_form { NoteForm }
import ./talk_bar

pub view WordPage(entry: Entry, on.close, on.rename: Text) {
  <dialog.Dialog class="word-page" aria-label="The word {entry.word}" on.close={on.close()}>
    <header>
      <h2>{entry.word}</h2>
      <button class="ghost icon" aria-label="Close" on.click={on.close()}>
        <Icon name={icons.x}/>
      </button>
    </header>
    <OvertakenAlert sight={:overtaken_on_page}/>
    <section>
      <p class="belief">
        "{household.name} {if entry.is_sure() { "is sure" } else { "thinks" }} it means "
        <b>{meaning_text(entry.guess())}</b> "."
      </p>
      <Pictures entry={entry}/>
    </section>
    <section>
      <h3>"What I meant"</h3>
      <NoteForm
        word={entry.word}
        guess={entry.guess()}
        on.put_right={
          on.close()
          play.put_right(entry.word, value)
        }
      />
      <Fanfare place={:page}/>
    </section>
    <section>
      <h3>"Because"</h3>
      <ol class="occasions" tabindex="-1">
        for clue in entry.clues key clue.occasion { <Reason clue={clue} guess={entry.guess()}/> }
      </ol>
    </section>
    if not entry.is_sure() {
      <section>
        <h3>"These fit just as well"</h3>
        <ul class="rivals">
          for rival in entry.tied[1..] key rival { <li class="badge">{meaning_text(rival)}</li> }
        </ul>
        <button
          on.click={
            on.close()
            play.invite_question(entry.word)
          }
        >
          "Let {household.name} ask about {quoted([entry.word])}"
        </button>
      </section>
    }
    <RenameForm word={entry.word} on.rename={on.rename(value)}/>
  </dialog.Dialog>
}

view Reason(clue: Clue, guess: Meaning) {
  occasion = household.occasions.get(clue.occasion) else return

  <li class.denied={not clue.applies}>
    <Picture scene={clue.scene}/>
    <p>
      {occasion_text(occasion, household.parent_name)}
      if not agrees(guess, clue) {
        <small class="warning">"This one goes against the guess."</small>
      }
    </p>
    // The next row slides up under the pointer, so the second half of a double click is ignored.
    <button
      class="ghost small"
      on.click={if event.click_count < 2 { ask_to_forget(clue.occasion) }}
    >
      "Forget"
    </button>
  </li>
}

action ask_to_forget(occasion: Int) {
  skip if running

  changes_seen = other_tabs.changes
  lost = words_resting_on(household.occasions, occasion)
  noted = household.saved.notes_resting_on(occasion)
  if not lost.is_empty() {
    detail = loss_text(household.name, noted)
    if not await dialog.confirm(
      "Forget {quoted(lost)}?",
      detail,
      accept: "Forget it",
      is_destructive: true,
    ) {
      return
    }
  }

  // If another tab has changed the diary meanwhile, this may now be a different occasion.
  if other_tabs.changes == changes_seen {
    play.forget(occasion)
  } else {
    other_tabs.count_overtaken_press()
  }
}

view RenameForm(word: Text, on.rename: Text) {
  var typed = ""
  var problem: Text? = none

  fn submit() {
    words = read_phrase(@typed) catch mistake {
      @problem = mistake.advice()
      return
    }

    [spelling] = words else {
      @problem = "One word, please."
      return
    }

    match play.rename(word, spelling) {
      :renamed => {
        @typed = ""
        talk_bar.respell(word, spelling)
        on.rename(spelling)
      }
      :spelling_taken => @problem = "The family already has a word {quoted(words)}."
      :overtaken => {}
    }
  }

  <form on.submit={submit()}>
    <h3>"Spell it another way"</h3>
    <div class="rename">
      <input
        aria-label="New spelling"
        placeholder={word}
        autocomplete="off"
        autocapitalize="none"
        spellcheck="false"
        value={edit @typed}
        on.input={@problem = none}
      />
      <button>"Rename"</button>
    </div>
    if @problem is some(advice) {
      <small class="danger" role="alert">{advice}</small>
    } else {
      <small class="muted">"It changes for the whole family, and means just what it did."</small>
    }
  </form>
}
