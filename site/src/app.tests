import test_tabs { css, open_tab, role, wait }
import ./page_steps {
  banner, caption, guesses, held, page_score, question, teach, teach_dinner, words, write_note,
}
import ./rules/helpers { foods }

with test_tabs

test "the README's first game goes exactly as it's shown" {
  tab = open_tab("/")
  teach_dinner(tab)
  expect guesses(tab) == ["anything in a blue bowl"]
  expect tab.texts(css(".entry .badge")) == ["1 of 14 ideas"]
  write_note(tab, "nom", foods, "only eating")
  expect page_score(tab) == "Agrees on 14 of 24"
  tab.click("Put Pip right")
  expect question(tab) == "Pip nibbles the red apple. Is this “nom”?"
  tab.click("Yes")
  expect banner(tab) == "Understood! Pip takes “nom” to mean eating any food, just as you do."
}

test "one thing in the house is picked at a time" {
  tab = open_tab("/")
  expect tab.count(css(".pickable")) == 24
  tab.click(role(:button, "red ball"))
  expect tab.attribute(css(".pickable[aria-pressed=true]"), "aria-label") == "red ball"
}

test "dinner seems to mean anything in a blue bowl, and the dictionary shows the leaps" {
  tab = open_tab("/")
  expect tab.is_visible("No words yet.")
  teach_dinner(tab)
  expect words(tab) == ["nom"] and guesses(tab) == ["anything in a blue bowl"]
  expect tab.count(css(".entry .picture")) == 4 and tab.count(css(".entry .leap")) == 2
  expect tab.attribute(css(".entry .picture:nth-child(2)"), "aria-label") == "the blue bowl of fish"
  expect tab.attribute(css(".entry .picture:nth-child(3)"), "aria-label")
    == "the blue bowl of buttons (a leap)"
}

test "the words of a phrase come apart as they're used elsewhere" {
  tab = open_tab("/")
  teach(tab, "Zib, wug!", "Point", "red ball")
  expect guesses(tab) == ["any red ball", "any red ball"]
  teach(tab, "zib", "Point", "red bear")
  teach(tab, "wug", "Point", "green ball")
  expect words(tab) == ["wug", "zib"] and guesses(tab) == ["any ball", "anything red"]
  expect tab.texts(css(".entry .badge")) == ["1 of 2 ideas", "1 of 2 ideas"]
}

test "by keyboard, the list picks a thing and Enter repeats the last verb" {
  tab = open_tab("/")
  teach(tab, "whee", "Play", "red ball")
  tab.type("Thing", "milk")
  tab.press_in("Your words", "enter")
  expect guesses(tab) == ["playing with anything"]
}

test "a phrase that can't be used gets advice, and teaches nothing" {
  tab = open_tab("/")
  tab.click("Point")
  expect tab.texts(role(:alert)) == ["Type a word first. Any made-up word will do."]
  teach(tab, "a b c d e f g", "Point", "red ball")
  expect tab.texts(role(:alert)) == ["That's a lot for small ears. Try 6 words or fewer."]
  expect words(tab).is_empty()
  tab.type("Your words", "a")
  expect not tab.is_visible(role(:alert))
}

test "the pet flies over and eats, and the caption follows its thinking" {
  tab = open_tab("/")
  expect caption(tab).starts_with("This is Pip, who knows no words at all.")
  teach(tab, "nom", "Feed", "blue bowl of kibble")
  expect caption(tab) == "A new word! Pip supposes that “nom” means anything in a blue bowl."
  wait(1s)
  expect held(tab) == "kibble" and tab.texts(css(".heard")) == ["nom"]
  teach(tab, "nom", "Feed", "blue bowl of fish")
  expect caption(tab) == "Pip still thinks that “nom” means anything in a blue bowl."
  teach(tab, "nom", "Feed", "red apple")
  expect caption(tab) == "Oh! Now Pip thinks that “nom” means eating any food."
}

test "the tips stay through the first lessons, and go once there are four words" {
  tab = open_tab("/")
  teach_dinner(tab)
  expect tab.is_visible("Try a word for dinner") and tab.has_text(css(".tips"), "save a note")
  teach(tab, "a b c", "Point", "red ball")
  expect not tab.is_visible("Try a word for dinner")
}

test "the longest phrase fits on a phone, and the buttons stay put when a question comes" {
  tab = open_tab("/")
  tab.resize(360, 740)
  teach(tab, "nom", "Feed", "blue bowl of kibble")
  before = tab.bounding_box("Feed")
  wait(5s)
  expect tab.is_visible("Yes") and tab.bounding_box("Feed") == before

  teach(
    tab,
    ["a", "b", "c", "d", "e", "f"].map(end => "w".repeat(15) + end).join(" "),
    "Play",
    "blue ball",
  )
  wait(1s)
  expect not tab.overflows_horizontally(css("html"))
}

test "on a phone, a phrase that's said upstairs isn't cut off by the top of the picture" {
  tab = open_tab("/")
  tab.resize(360, 740)
  teach(tab, "wibble wobble gorble zibble mimsy borogove", "Point", "blue bowl of buttons")
  wait(1s)
  expect tab.bounding_box(css(".heard")).y >= tab.bounding_box(css(".stage")).y
}

test "the longest phrase stays inside the picture, whichever thing it's said about" {
  set_time_limit(120s)
  tab = open_tab("/")
  tab.set_reduced_motion(true)
  tab.resize(each(360, 1280), 800)
  tab.type("Your words", "wobblegobblewump ".repeat(6))
  for thing in Thing.all {
    tab.type("Thing", thing.name)
    tab.click("Point")
    (bubble, stage) = (tab.bounding_box(css(".heard")), tab.bounding_box(css(".stage")))
    expect stage.x <= bubble.x and bubble.x + bubble.width <= stage.x + stage.width
    expect stage.y <= bubble.y and bubble.y + bubble.height <= stage.y + stage.height
  }
}
