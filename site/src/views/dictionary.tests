import test_tabs { css, open_tab }
import ../page_steps { guesses, question, teach, teach_dinner, words }

with test_tabs

test "dinner seems to mean anything in a blue bowl, and the dictionary shows the leaps" {
  tab = open_tab("/")
  expect tab.is_visible("No words yet.")
  teach_dinner(tab)
  expect words(tab) == ["nom"] and guesses(tab) == ["anything in a blue bowl"]
  expect tab.count(css(".entry .picture")) == 4 and tab.count(css(".entry .leap")) == 2
  expect tab.attribute(css(".entry .picture:nth-child(2)"), "aria-label") == "the blue bowl of fish"
  expect tab.attribute(css(".entry .picture:nth-child(3)"), "aria-label")
    == "the blue bowl of buttons (a leap)"
}

test "the words of a phrase come apart as they're used elsewhere" {
  tab = open_tab("/")
  teach(tab, "Zib, wug!", "Point", "red ball")
  expect guesses(tab) == ["any red ball", "any red ball"]
  teach(tab, "zib", "Point", "red bear")
  teach(tab, "wug", "Point", "green ball")
  expect words(tab) == ["wug", "zib"] and guesses(tab) == ["any ball", "anything red"]
  expect tab.texts(css(".entry .badge")) == ["1 of 2 ideas", "1 of 2 ideas"]
}

test "a thing that the pet was told no about is still a leap" {
  tab = open_tab("/")
  teach(tab, "whee", "Play", "red ball")
  teach(tab, "whee", "Play", "green ball")
  teach(tab, "whee", "Play", "green cup of milk")
  expect question(tab) == "Pip holds up the blue bowl of kibble. Is this “whee”?"
  tab.click("No")
  expect tab.attribute(css(".entry .picture:first-child"), "aria-label")
    == "playing with the blue bowl of kibble (a leap)"
  expect tab.count(css(".entry .leap")) == 21
}

test "resting on a word lights up its things in the house" {
  tab = open_tab("/")
  teach_dinner(tab)
  tab.hover(css(".entry"))
  expect tab.count(css(".faded")) == 20
  expect tab.count(css(".pickable[aria-label^='blue bowl'] .faded")) == 0
  tab.hover(css("h1"))
  expect tab.count(css(".faded")) == 0
}

test "the tips stay through the first lessons, and go once there are four words" {
  tab = open_tab("/")
  teach_dinner(tab)
  expect tab.is_visible("Try a word for dinner") and tab.has_text(css(".tips"), "save a note")
  teach(tab, "a b c", "Point", "red ball")
  expect not tab.is_visible("Try a word for dinner")
}
