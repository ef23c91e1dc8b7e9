// The brief's rules, checked on the whole page rather than on one function.
import test_tabs { css, open_tab, wait }
import ./games { Move, Tally, make }
import ./page_steps { open_with, words, words_spoken }
import ./rules/family { Family, pet_name }
import ./rules/helpers { said }
import ./rules/note { Note }

with test_tabs

// A hasty move is followed at once by the next, while the pet is still on its way.
data Turn { move: Move, is_in_second_tab: Bool, is_hasty: Bool }
type Game = List<Turn> where it.size <= 8

// A short game would seldom get as far as pets with different words, so most begin there.
fn three_pets() -> (Family, Tally) {
  var family = Family()
  family.hear(said("nom", :feed, :kibble))
  family.hatch()
  family.hear(said("wug", :play, :red_ball))
  family.visit(0)
  family.hatch()
  family.hear(said("zib", :point, :yellow_duck))
  family.set_note("nom", Note { things: [:milk], doing: :whatever })
  (family, Tally { pets: [["nom"], ["nom", "wug"], ["nom", "zib"]], out: 2, noted: ["nom"] })
}

test "whatever happens, the pet that's out says only words that it was taught" (
  game: Game,
  is_new: Bool,
) {
  set_time_limit(120s)
  (family, start) = if is_new { (Family(), Tally {}) } else { three_pets() }
  var tally = start
  tabs = [open_with(family), open_tab("/")]
  for turn in game {
    tab = tabs[if turn.is_in_second_tab { 1 } else { 0 }]
    make(turn.move, tab, ["nom", "wug", "zib", "dax"], edit tally)
    for either in tabs {
      expect either.is_visible("{pet_name(tally.out)}'s dictionary")
      expect Set.of(words(either)) == tally.known()
      expect Set.of(either.texts(css(".entry:has(.score) h3")))
        == Set.of(tally.noted.filter(word => tally.known().has(word)))
    }

    for _ in 0..5 {
      expect tabs.all(either => words_spoken(either).all(word => tally.known().has(word)))
      if turn.is_hasty { break }
      wait(700ms)
    }
  }
}

// Fetching and wishing are left out, since they're partly luck. errands_renamed.stet covers those.
test "any game goes the same way in another language" (game: Game, is_new: Bool) {
  set_time_limit(120s)
  (ours, theirs) = (open_tab("/"), open_tab("/", browser: "abroad"))
  var our_tally = Tally {}, their_tally = Tally {}
  opening: List<Move> = if is_new {
    []
  } else {
    [:say(0, 1, :point, :red_ball), :say(1, 2, :feed, :kibble)]
  }

  for move in opening + game.map(turn => turn.move) {
    if move is :fetch(..) | :ask_what_it_wants | :give(_) | :leave_alone { continue }
    make(move, ours, ["dax", "gorp", "wug", "blick"], edit our_tally)
    make(move, theirs, ["zzzzzzzz", "é", "aa", "mm"], edit their_tally)
    wait(4s)
    translated = ours.screen()
      .replace("dax", "zzzzzzzz")
      .replace("gorp", "é")
      .replace("wug", "aa")
      .replace("blick", "mm")
    expect theirs.screen() == translated
  }
}
