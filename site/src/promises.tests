// The brief's rules, checked on the whole page rather than on one function.
import json
import test_tabs { BrowserTab, css, open_tab, wait }
import ./playing { guesses, pet_says, teach, teach_dinner }
import ./rules/diary { Occasion }
import ./rules/family { Family }
import ./rules/house { Thing, scenes }

with test_tabs

type Slot = Int where 0 <= it <= 2
type Verb = point | feed | play

type Move =
  | say(Slot, Slot, Verb, Thing)
  | fetch(Slot, Slot)
  | answer(is_yes: Bool)
  | ask_what_it_wants
  | hatch

fn make(move: Move, tab: BrowserTab, language: [Text]) {
  match move {
    :say(first, second, verb, thing) => {
      label = match verb {
        :point => "Point"
        :feed => "Feed"
        :play => "Play"
      }

      teach(tab, "{language[first]} {language[second]}", label, thing.label)
    }
    :fetch(first, second) => {
      tab.type("Your words", "{language[first]} {language[second]}")
      tab.click("Fetch it")
    }
    :answer(is_yes) => if tab.is_visible("Yes") {
      tab.click(if is_yes { "Yes" } else { "No" })
    }
    :ask_what_it_wants => tab.click("What do you want?")
    :hatch => {
      tab.click("Family")
      if not tab.is_disabled("Hatch an egg") { tab.click("Hatch an egg") }
      tab.click(css("[role=tab]:first-child"))
    }
  }
}

type Game = List<Move> where it.size <= 8

test "whatever happens, the pet says only words that it was taught" (game: Game) {
  set_time_limit(120s)
  language: List<Text> = ["nom", "wug", "zib"]
  tab = open_tab("/")
  var taught = Set<Text>()
  for move in game {
    if move is :say(first, second, _, _) {
      taught.add(language[first])
      taught.add(language[second])
    }

    make(move, tab, language)
    for _ in 0..5 {
      spoken = pet_says(tab).replace("?", "").replace("!", "")
      expect spoken.words().list().all(word => taught.has(word))
      wait(700ms)
    }
  }
}

// Fetching and wishing are left out, since they're partly luck. renaming.tests covers those.
test "the same game in another language goes the same way" (game: Game) {
  set_time_limit(120s)
  (ours, theirs) = (open_tab("/"), open_tab("/", browser: "abroad"))
  for move in game.filter(move => move is :say(..) | :answer(_) | :hatch) {
    make(move, ours, ["dax", "gorp", "wug"])
    make(move, theirs, ["zzzzzzzz", "é", "aa"])
    wait(4s)
    translated = ours.screen().replace("dax", "zzzzzzzz").replace("gorp", "é").replace("wug", "aa")
    expect theirs.screen() == translated
  }
}

test "a pet with a hundred words and a long diary still learns, and still has babies" {
  set_time_limit(120s)
  var family = Family()
  for at in 0..1500 {
    words: List<Text> = ["w{at % 100}", "w{at * 7 % 100}"]
    family.hear(Occasion { teacher: :you, telling: :said, scene: scenes[at * at % 72], words })
  }

  tab = open_tab("/")
  tab.store(:local, "family", json.encode(family))
  teach_dinner(tab)
  expect guesses(tab).size == 101 and guesses(tab)[0] == "anything in a blue bowl"
  playing.hatch(tab)
  expect tab.texts(css(".pet-button")) == ["Pip The first 101 words", "Moss Pip's baby 101 words"]
}

test "no run of clicks and typing upsets the page" {
  set_time_limit(120s)
  tab = open_tab("/")
  teach_dinner(tab)
  tab.run_random_steps(80)
}
