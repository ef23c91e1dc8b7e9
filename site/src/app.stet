import ./rules/house { Thing }
import ./views/stage { Stage }

view Page() {
  var picked = Thing.kibble

  <main class="home">
    <header>
      <h1>"The Very Literal Pet"</h1>
      <p>"Teach it your own words, then find out what it thinks they mean."</p>
    </header>
    <section class="play" aria-label="Play"><Stage picked={edit @picked}/></section>
  </main>
}
