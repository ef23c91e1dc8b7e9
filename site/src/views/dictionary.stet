// The pet's picture dictionary.
import ../art/things { Picture }
import ../household
import ../rules/diary { Entry }
import ../wording { certainty_text, meaning_text }
import ./score { Score }
import ./tips { Tips }
import ./word_page { WordPage }

// The word that's under the pointer, whose things are lit up in the house.
var hovered: Text? = none
pub live spotlight = household.entry_for(try @hovered)?.guess()

pub fn clear_spotlight() { @hovered = none }

var opened: Text? = none
live open_entry = household.entry_for(try @opened)
pub live is_page_open = @open_entry is not none

pub view Dictionary() {
  live latest_first = household.entries.sorted_by(entry => -(entry.clues.last()?.occasion else 0))

  // Without this, a forgotten word's page would spring open if the word were taught again.
  task close_lost_page {
    run while @opened is not none and @open_entry is none

    @opened = none
  }

  if household.entries.is_empty() {
    <div class="no-words">
      <span class="blank" aria-hidden="true">"?"</span>
      <p><b>"No words yet."</b> " Each one that {household.name} picks up will be drawn here."</p>
    </div>
  } else {
    <ul class="entries">
      for entry in @latest_first key entry.word {
        <Card entry={entry} on.open={@opened = entry.word}/>
      }
    </ul>
    <p class="legend">
      "A dashed picture is a leap: {household.name} has never heard the word used for it."
    </p>
  }
  if household.entries.size < 4 and household.pets.size == 1 { <Tips/> }
  if @open_entry is some(entry) {
    <WordPage entry={entry} on.close={@opened = none} on.rename={@opened = value}/>
  }
}

view Card(entry: Entry, on.open) {
  <li
    class="entry"
    on.pointerenter={if not event.touch { @hovered = entry.word }}
    on.pointerleave={clear_spotlight()}
  >
    <header>
      <h3>
        <button
          class="plain"
          aria-haspopup="dialog"
          on.click={
            clear_spotlight()
            on.open()
          }
        >
          {entry.word}
        </button>
      </h3>
      <Score word={entry.word} guess={entry.guess()}/>
      <span class="badge" class.success={entry.is_sure()}>{certainty_text(entry)}</span>
    </header>
    <p class="guess">{meaning_text(entry.guess())}</p>
    <Pictures entry={entry}/>
    <p class="grounds">"From {entry.clues.size.with_noun("occasion", "occasions")} ›"</p>
  </li>
}

// Everything that the pet thinks a word covers.
pub view Pictures(entry: Entry) {
  <div class="pictures">
    for scene in entry.guess().examples() key scene.thing {
      is_leap = not entry.clues.any(clue => clue.applies and clue.scene.thing == scene.thing)
      <Picture scene={scene} is_leap={is_leap}/>
    }
  </div>
}
