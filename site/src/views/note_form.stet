// Where the person ticks what they meant by a word, and sees how near the pet has come.
import ../art/things { Picture }
import ../household
import ../play
import ../rules/house { Scene, Thing }
import ../rules/meaning { Meaning }
import ../rules/note { Doing, Note }
import ../saving
import ../scrolling { Sight }
import ./alerts { UnsavedAlert }
import ./score { Score }
import ./verdict { Verdict }

// Unlike a note, this may have nothing in it.
data Ticks { things: List<Thing> = [], doing: Doing = :whatever }

pub view NoteForm(word: Text, guess: Meaning, on.put_right: Note) {
  // The form follows the saved note, except while it has been changed and not saved.
  var draft: Ticks? = none
  var is_refused = false
  live note = household.note_on(word)
  live saved = @note.map(it => Ticks { things: it.things, doing: it.doing }) else Ticks {}
  live ticks = @draft else @saved

  fn revise(things: List<Thing>, doing: Doing) {
    revised = Ticks { things, doing }
    @draft = if revised == @saved { none } else { revised }
    @is_refused = false
  }

  fn tick(thing: Thing, is_ticked: Bool) {
    things = Thing.all.filter(it => if it == thing { is_ticked } else { @ticks.things.has(it) })
    revise(things, @ticks.doing)
  }

  fn keep(meant: Note?) {
    if not play.set_note(word, meant) { return }
    @draft = none
    @is_refused = false
    if meant is not none { show_score() }
  }

  fn show_score() {
    scrolling.show(:verdict)
    scrolling.show(:score)

    // Saving the same note again changes nothing, so the warning wouldn't ask for itself.
    if saving.unsaved_presses > 0 { scrolling.show(:unsaved_on_page) }
  }

  fn submit() {
    @is_refused = @ticks.things.is_empty()
    if not @is_refused { keep(Note { things: @ticks.things, doing: @ticks.doing }) }
  }

  <form class="note-form" tabindex="-1" on.submit={submit()}>
    <div class="row">
      <p class="muted">"Tick the things. No pet can read this."</p>
      <button type="button" class="small" on.click={revise(Thing.all, @ticks.doing)}>"All"</button>
      <button type="button" class="small" on.click={revise([], @ticks.doing)}>"None"</button>
    </div>
    <fieldset class="things" aria-label="The things I meant">
      for thing in Thing.all {
        <label>
          <input
            type="checkbox"
            aria-label={thing.label}
            checked={@ticks.things.has(thing)}
            on.change={tick(thing, checked)}
          />
          <Picture scene={Scene { deed: :point, thing }}/>
        </label>
      }
    </fieldset>
    <fieldset class="doings" aria-label="The doing I meant">
      for doing in Doing.all {
        <label>
          <input
            type="radio"
            name="doing"
            checked={doing == @ticks.doing}
            on.change={revise(@ticks.things, doing)}
          />
          {doing.label}
        </label>
      }
    </fieldset>
    <div class="row">
      <button>"Save note"</button>
      if @note is not none {
        <button type="button" class="ghost" on.click={keep(none)}>"Remove note"</button>
      }
      if @is_refused {
        <small class="danger" role="alert">"Tick at least one thing first."</small>
      } else if @ticks != @saved {
        <small class="warning">"Not saved yet."</small>
      }
    </div>
  </form>

  // It's beside the score, so that a press can bring both into view.
  <UnsavedAlert sight={:unsaved_on_page}/>
  <div id={Sight.score.id} role="status"><Score word={word} guess={guess}/></div>
  if @note is some(note) {
    <Verdict note={note} guess={guess} on.settle={keep(value)} on.put_right={on.put_right(note)}/>
  }
}
