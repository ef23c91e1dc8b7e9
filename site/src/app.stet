import widgets/dialog
import ./rules/house { Thing }
import ./views/conversation { Conversation }
import ./views/dictionary { Dictionary }
import ./views/stage { Stage }
import ./views/talk_bar { TalkBar }

view Page() {
  var picked = Thing.kibble

  <main class="home">
    <header>
      <h1>"The Very Literal Pet"</h1>
      <p>"Teach it your own words, then find out what it thinks they mean."</p>
    </header>
    <section class="play" aria-label="Play">
      <Stage picked={edit @picked}/>
      <Conversation picked={@picked}/>
      <TalkBar picked={edit @picked}/>
    </section>
    <aside><Dictionary/></aside>
    <dialog.ConfirmDialog/>
  </main>
}
