import test_tabs { BrowserTab, css, open_tab, role, wait }
import ./page_steps {
  answer, banner, caption, card_scores, example_shown, first_forget, guesses, hatch,
  is_cheering_for, is_in_view, noted_dinner, open_with, page_score, question, saved_family,
  submit_spelling, teach, teach_dinner, write_note,
}
import ./rules/helpers { foods, things_shaped }
import ./rules/house { Scene }
import ./rules/note { Note }

with test_tabs

fn is_going_through_note(tab: BrowserTab) -> Bool {
  wait(5s)
  tab.has_text(css(".conversation"), "We're going through your note.")
}

fn put_right(tab: BrowserTab, word: Str, pet: Str) {
  tab.click(role(:button, word))
  tab.click("Put {pet} right")
}

// Answers until the pet celebrates, and returns how many answers that took.
fn answer_truly(tab: BrowserTab, word: Text, is_meant: fn(Scene) -> Bool) -> Int {
  var answers = 0
  while card_scores(tab) != ["Understood"] {
    score = card_scores(tab)[0]
    expect banner(tab) == ""
    expect caption(tab).ends_with(" {score}.")
    scene = example_shown(tab, word)
    expect tab.texts(css(".hint")) == ["We're going through your note. {score}"]
    answer(tab, is_meant(scene), scene, [word])
    answers += 1
  }

  expect is_cheering_for(tab, word)
  answers
}

fn is_dinner(scene: Scene) -> Bool { scene.deed == :feed and scene.thing.is_food }

test "a baby that's wrongly sure is put right, and its parent is left as it was" {
  tab = open_with(noted_dinner())
  hatch(tab)
  tab.click("Moss's dictionary")
  expect tab.texts(css(".entry .badge")) == ["Agrees on 14 of 24", "Sure"]
  lessons = saved_family(tab).pet().diary.size

  put_right(tab, "nom", "Moss")
  answers = answer_truly(tab, "nom", is_dinner)
  expect banner(tab) == "Understood! Moss takes “nom” to mean eating any food, just as you do."
  expect caption(tab) == "Oh! Now Moss thinks that “nom” means eating any food. Understood."
  expect guesses(tab) == ["eating any food"] and not is_going_through_note(tab)
  expect tab.texts(css(".grounds")) == ["From {lessons + answers} occasions ›"]

  tab.click("Family")
  expect tab.texts(css(".pet-button"))
    == ["Pip The first 1 word Understands 0 of 1", "Moss Pip's baby 1 word Understands 1 of 1"]
  tab.click("Play with Pip")
  tab.click("Pip's dictionary")
  expect tab.texts(css(".grounds")) == ["From 2 occasions ›"]
  expect card_scores(tab) == ["Agrees on 14 of 24"]
}

fn ball_meant_as_boots() -> BrowserTab {
  tab = open_tab("/")
  teach(tab, "dax", "Point", "red ball")
  write_note(tab, "dax", things_shaped(:boot), "whatever we do")
  expect card_scores(tab) == ["Agrees on 20 of 24"]
  tab.click("Put Pip right")
  tab
}

test "a first lesson that was quite wrong is outvoted, and stays in the diary" {
  tab = ball_meant_as_boots()
  expect answer_truly(tab, "dax", scene => scene.thing.shape == :boot) <= 8
  expect guesses(tab) == ["any boot"]
  tab.click(role(:button, "dax"))
  expect tab.texts(css(".occasions p"))[0]
    == "You said “dax” while pointing at the red ball. This one goes against the guess."
  expect not tab.is_visible(role(:button, "Put Pip right"))
}

test "going through a note waits for the person's answer, and Later ends it" {
  tab = ball_meant_as_boots()
  wait(2m)
  expect is_going_through_note(tab)
  tab.click("Later")
  expect not is_going_through_note(tab)
  expect tab.texts(css(".grounds")) == ["From 1 occasion ›"]
  expect card_scores(tab) == ["Agrees on 20 of 24"]
}

test "answers that contradict the note count like any others, and can be outvoted" {
  tab = open_with(noted_dinner())
  put_right(tab, "nom", "Pip")
  for _ in 0..3 {
    scene = example_shown(tab, "nom")
    answer(tab, not is_dinner(scene), scene, ["nom"])
  }

  _ = answer_truly(tab, "nom", is_dinner)
  expect guesses(tab) == ["eating any food"]
}

test "once a pet has been put right, it goes back to its own questions" {
  tab = open_with(noted_dinner())
  teach(tab, "wug", "Point", "red ball")
  put_right(tab, "nom", "Pip")
  _ = answer_truly(tab, "nom", is_dinner)
  wait(5s)
  expect tab.has_text(css(".hint"), "It's torn between")
}

type Ending = change_note | remove_note | lesson | rename | forget | hatch

test "going through a note ends when the note or the pet changes, in either tab" {
  (ending, is_in_other_tab, is_on_its_way) =
    (each(Ending.all), each(false, true), each(false, true))
  tab = open_with(noted_dinner())
  other = if is_in_other_tab { open_tab("/") } else { tab }
  put_right(tab, "nom", "Pip")
  if not is_on_its_way { expect is_going_through_note(tab) }

  if ending is not :lesson | :hatch { other.click(role(:button, "nom")) }
  match ending {
    :change_note => {
      other.click("whatever we do")
      other.click("Save note")
    }
    :remove_note => other.click("Remove note")
    :lesson => teach(other, "wug", "Point", "red ball")
    :rename => submit_spelling(other, "grub")
    :forget => other.click(first_forget)
    :hatch => hatch(other)
  }

  expect not is_going_through_note(tab)
  if ending == :remove_note {
    expect tab.count(css(".score")) == 0 and other.count(css(".score")) == 0
    expect tab.texts(css(".grounds")) == ["From 2 occasions ›"]
  }
}

test "going through a note outlasts another word's note, and the same one saved again" {
  tab = open_with(noted_dinner())
  other = if each(false, true) { open_tab("/") } else { tab }
  teach(tab, "wug", "Point", "red ball")
  put_right(tab, "nom", "Pip")
  asked = question(tab)
  write_note(other, "wug", [:milk], "only eating")
  other.click("Close")
  other.click(role(:button, "nom"))
  other.click("Save note")
  expect is_going_through_note(tab) and question(tab) == asked
}

test "on a phone, putting right brings the example and the score into view, and Tab reaches Yes" {
  var family = noted_dinner()
  family.set_note("nom", Note { things: things_shaped(:boot), doing: :whatever })
  tab = open_with(family)
  tab.resize(360, 740)
  teach(tab, "a b c d e f", "Point", "red ball")
  tab.press_in(role(:button, "nom"), "enter")
  tab.press_in("Put Pip right", "enter")
  for _ in 0..2 {
    expect is_going_through_note(tab)
    expect tab.bounding_box(css(".stage")).y > -1.0
    expect tab.bounding_box("Later").y < 700.0 and not tab.overflows_horizontally(css("html"))
    tab.press("tab")
    expect tab.is_focused("Yes")
    tab.press("enter")
  }
}

test "a note's score and Put Pip right come into view, as does the one celebration at the end" {
  (width, height) = each((390, 700), (1280, 720))
  tab = open_tab("/")
  tab.resize(width, height)
  teach_dinner(tab)
  write_note(tab, "nom", foods, "only eating")
  expect page_score(tab) == "Agrees on 14 of 24" and is_in_view(tab, css("dialog .score"), height)
  expect is_in_view(tab, "Put Pip right", height) and tab.is_focused("Save note")

  tab.click("Put Pip right")
  _ = answer_truly(tab, "nom", is_dinner)
  expect banner(tab) == "Understood! Pip takes “nom” to mean eating any food, just as you do."
  expect is_in_view(tab, css(".banner"), height)
  expect tab.count(role(:status), showing: "Understood!") == 1
  wait(4.9s)
  expect banner(tab) == ""
}
