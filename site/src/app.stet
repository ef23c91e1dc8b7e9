import widgets/dialog
import widgets/tabs
import ./acting
import ./celebration
import ./household
import ./play
import ./rules/family { Family }
import ./rules/forgetting
import ./rules/house { Thing }
import ./saving
import ./scrolling
import ./views/alerts { OvertakenAlert, UnsavedAlert }
import ./views/conversation { Conversation }
import ./views/dictionary { Dictionary }
import ./views/family_album { FamilyAlbum }
import ./views/stage { Stage }
import ./views/talk_bar { TalkBar }
import ./wording

// Every change to the family goes through household.stet, so the claims below miss none.
claim never uses saving.change except [household.change]
claim never uses saving.wipe except [household.start_over]

// No handler can wipe the family without asking.
claim before household.start_over() { dialog.confirm returned true }

// Nor can one make a pet lose a word altogether.
claim before play.forget(occasion) {
  any forgetting.words_resting_on(_, checked) returned lost {
    checked == occasion and (lost.is_empty() or dialog.confirm returned true)
  }
}

// Nor can a Forget remove a note, unless the person has said yes to a message that names it.
claim before play.forget(occasion) {
  any Family.notes_resting_on(_, checked) returned noted {
    checked == occasion
      and (noted.is_empty() or any wording.loss_text(_, named) returned message {
        named == noted and dialog.confirm(detail: message) returned true
      })
  }
}

// These can take a word away from the pet that's out, or bring out one that never had it. So each
// has just one caller, which claims that it drops whatever the pet was saying.
claim never uses Family.visit except [play.visit]
claim never uses Family.forget except [play.forget]
claim never uses Family.rename except [play.rename]
claim never uses Family.hatch except [play.hatch]
claim never uses Family.new except [play.start_over, saving.old_store]

// Only a press in this tab can be celebrated, and only once its change has gone through.
claim never uses celebration.consider except [
  play.give_lesson,
  play.take_answer,
  play.forget,
  play.set_note,
]

claim before celebration.consider(_, _) {
  household.hear returned _ or household.forget returned _ or household.set_note returned _
}

// One function decides when the pet cheers.
claim never uses acting.cheer except [play.earned_cheer]

// One table decides what comes into view.
claim never uses Window.scroll_into_view except [scrolling.show]

view Page() {
  var picked = Thing.kibble

  <main class="home">
    <header>
      <h1>"The Very Literal Pet"</h1>
      <p>"Teach it your own words, then find out what it thinks they mean."</p>
    </header>
    if saving.is_unreadable {
      <p class="alert warning" role="alert">
        "The pets that were last saved here couldn't be read."
      </p>
    }
    <OvertakenAlert sight={:overtaken}/>
    <UnsavedAlert sight={:unsaved}/>
    <section class="play" aria-label="Play">
      <Stage picked={edit @picked}/>
      <Conversation picked={@picked}/>
      <TalkBar picked={edit @picked}/>
    </section>
    <Books/>
    <dialog.ConfirmDialog/>
  </main>
}

type Book = dictionary | family

view Books() {
  var open = Book.dictionary

  <aside>
    <tabs.Tabs
      id="books"
      aria-label="Books"
      items={Book.all}
      selected={@open}
      on.select={
        @open = value
        dictionary.clear_spotlight()
      }
    >
      view label(book) {
        match book {
          :dictionary => "{household.name}'s dictionary"
          :family => "Family"
        }
      }
    </tabs.Tabs>
    <tabs.Panel id="books">
      match @open {
        :dictionary => <Dictionary/>
        :family => <FamilyAlbum/>
      }
    </tabs.Panel>
  </aside>
}
