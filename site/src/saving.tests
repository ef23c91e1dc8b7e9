// Keeping the family on the device, and owning up when that fails.
import json
import test_tabs { BrowserTab, css, open_blank_tab, open_tab, role, wait }
import ./games { Move, Tally, make }
import ./page_steps {
  Press, caption, card_scores, expect_warning_in_view, get_ready, guesses, is_warned, noted_dinner,
  open_with, question, ready_for_any_press, saved_family, start_over, teach, teach_dinner, words,
  write_note,
}
import ./rules/family { Family }
import ./rules/helpers { said }

with test_tabs

test "the pet remembers after a reload" {
  tab = open_tab("/")
  teach_dinner(tab)
  tab.reload()
  expect guesses(tab) == ["anything in a blue bowl"]
}

// A browser writes `:local` to disk up to a minute late, so a crash puts it back as it was.
test "lessons outlast a crash of the browser" {
  tab = open_tab("/")
  teach_dinner(tab)
  on_disk = tab.stored(:local, "family")
  teach(tab, "wug", "Point", "red ball")
  tab.store(:local, "family", on_disk, is_heard: false)
  tab.reload()
  expect words(tab) == ["wug", "nom"]
}

test "a family that an earlier version saved is carried on, until Start over wipes it" {
  var expected = Family()
  expected.hear(said("nom", :feed, :kibble))
  expected.hatch()
  tab = open_blank_tab()
  tab.store(:local, "family", json.encode(expected))
  tab.visit("/")
  expect caption(tab) == "Moss is pleased to see you, and knows 1 word."

  teach(tab, "wug", "Point", "red ball")
  expected.hear(said("wug", :point, :red_ball))
  tab.reload()
  expect saved_family(tab) == expected and words(tab) == ["wug", "nom"]

  start_over(tab)
  tab.reload()
  expect words(tab).is_empty() and tab.stored(:local, "family") == json.encode(Family())
}

test "a save that can't be read is owned up to, and the new pet works" {
  tab = open_tab("/")
  tab.store(each(:unsent, :local), "family", `{"pets":[],"visiting":3}`)
  tab.reload()
  expect tab.has_text(role(:alert), "couldn't be read")
  teach_dinner(tab)
  expect words(tab) == ["nom"] and not tab.is_visible(role(:alert))
}

test "a lesson that can't be saved is owned up to, and is saved with the next that can" {
  tab = open_tab("/")
  teach_dinner(tab)
  tab.set_storage_full(true)
  teach(tab, "wug", "Point", "red ball")
  expect words(tab) == ["wug", "nom"] and tab.has_text(css("body"), "couldn't be saved")
  tab.set_storage_full(false)
  teach(tab, "zib", "Point", "red duck")
  tab.reload()
  expect words(tab) == ["zib", "wug", "nom"]
}

test "a note that can't be saved is saved with the next lesson that can" {
  tab = open_with(noted_dinner())
  tab.set_storage_full(true)
  write_note(tab, "nom", [:kibble], "only playing")
  expect tab.has_text(css("body"), "couldn't be saved")
  tab.click("Close")
  tab.set_storage_full(false)
  teach(tab, "zib", "Point", "red duck")
  tab.reload()
  expect card_scores(tab) == ["Agrees on 20 of 24"]
}

test "a tab that can't save, and that another has passed, saves again after a reload" {
  (stuck, other) = (open_with(noted_dinner()), open_tab("/"))
  stuck.set_storage_full(true)
  teach(stuck, "wug", "Point", "red ball")
  stuck.set_storage_full(false)
  teach(other, "zib", "Point", "red duck")
  teach(stuck, "dax", "Point", "red boot")
  expect stuck.has_text(css("body"), "couldn't be saved") and words(other) == ["zib", "nom"]

  stuck.reload()
  teach(stuck, "wug", "Point", "red ball")
  expect words(other) == ["wug", "zib", "nom"]
}

test "on a full device, a warning stays until the lessons and the note are saved" {
  tab = open_tab("/")
  tab.resize(390, 700)
  teach(tab, "dax", "Feed", "blue bowl of kibble")
  expect not is_warned(tab)
  tab.set_storage_full(true)
  teach(tab, "nom", "Feed", "red apple")
  expect_warning_in_view(tab, 700)
  tab.press("escape")
  wait(1m)
  expect_warning_in_view(tab, 700)

  write_note(tab, "dax", [:kibble], "only eating")
  expect_warning_in_view(tab, 700)
  tab.click("Close")
  tab.set_storage_full(false)
  expect is_warned(tab)
  teach(tab, "zib", "Point", "red ball")
  expect not is_warned(tab)
  tab.reload()
  expect words(tab) == ["zib", "nom", "dax"] and card_scores(tab) == ["Agrees on 20 of 24"]
}

test "only the tab that couldn't save warns, and an answer saves its lesson once there's room" {
  (first, second) = (open_tab("/"), open_tab("/"))
  teach(first, "dax", "Point", "red ball")
  first.set_storage_full(true)
  teach(first, "nom", "Feed", "red apple")
  first.click("Fetch it")
  expect question(first).ends_with("Is this “nom”?")
  expect is_warned(first) and not is_warned(second) and words(second) == ["dax"]

  first.set_storage_full(false)
  first.click("Yes")
  expect not is_warned(first) and words(second) == ["nom", "dax"]
  expect second.texts(css(".grounds")) == ["From 2 occasions ›", "From 1 occasion ›"]
}

test "the warning comes into view for each press that isn't saved, and not only the first" {
  set_time_limit(120s)
  (width, height) = each((320, 480), (700, 320), (1280, 720))
  press = each(Press.all.map(it => some(it)) + [none])
  tab = open_with(ready_for_any_press())
  tab.resize(width, height)
  tab.set_storage_full(true)
  if each(false, true) { teach(tab, "gorp", "Point", "red boot") }
  if press is some(it) { tab.click(get_ready(it, tab)) } else { start_over(tab) }

  wait(1s)
  expect_warning_in_view(tab, height)
}

data Turn { move: Move, is_full: Bool }
type Game = List<Turn> where it.size <= 4

fn after_reload(tab: BrowserTab) -> Family {
  if tab.stored(:unsent, "family") is none { Family() } else { saved_family(tab) }
}

// The same game is played on a device that always has room, which shows what should be saved.
test "whatever happens, a tab warns exactly while a reload would lose something" (
  game: Game,
  is_new: Bool,
) {
  set_time_limit(120s)
  (tab, roomy) = (open_tab("/"), open_tab("/", browser: "roomy"))
  var tally = Tally {}, roomy_tally = Tally {}
  opening: List<Turn> = if is_new {
    []
  } else {
    [Turn { move: :say(0, 1, :point, :red_ball), is_full: false }]
  }

  for turn in opening + game {
    // A reload is meant to lose what isn't saved. The others could put the two games out of step,
    // by luck or by taking time.
    if turn.move is :reload | :fetch(..) | :give(_) | :leave_alone { continue }
    tab.set_storage_full(turn.is_full)
    make(turn.move, tab, ["nom", "wug", "zib", "dax"], edit tally)
    make(turn.move, roomy, ["nom", "wug", "zib", "dax"], edit roomy_tally)
    wait(4s)
    expect is_warned(tab) == (after_reload(tab) != after_reload(roomy))
    expect not tab.is_visible("Dismiss") and not is_warned(roomy)
  }
}

test "a failed save that loses nothing isn't warned of" {
  tab = open_tab("/")
  tab.set_storage_full(true)
  for button in ["Family", "Play with Pip", "Start over", "Say goodbye", "Pip's dictionary"] {
    tab.click(button)
    expect not is_warned(tab)
  }

  teach(tab, "nom", "Feed", "red apple")
  expect is_warned(tab)
  for button in [role(:button, "nom"), "Forget", "Forget it"] { tab.click(button) }
  expect not is_warned(tab)
}

test "Start over is warned of if a reload would bring back an earlier version's family" {
  tab = open_tab("/")
  tab.store(:local, "family", json.encode(ready_for_any_press()))
  tab.reload()
  tab.set_storage_full(true)
  for button in ["Family", "Play with Pip"] { tab.click(button) }
  expect not is_warned(tab)
  start_over(tab)
  expect is_warned(tab)
  tab.set_storage_full(false)
  teach(tab, "zib", "Point", "red ball")
  expect not is_warned(tab)
}
