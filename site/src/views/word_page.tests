import test_tabs { css, open_tab, role, wait }
import ../playing { question, teach, teach_dinner }

with test_tabs

test "a word's page lists its own occasions, and the meanings that fit as well" {
  tab = open_tab("/")
  teach(tab, "zib wug", "Point", "red ball")
  teach(tab, "nom", "Feed", "blue bowl of fish")
  teach(tab, "wug", "Play", "green ball")
  expect tab.texts(css(".grounds"))
    == ["From 2 occasions ›", "From 1 occasion ›", "From 1 occasion ›"]
  tab.click(role(:button, "wug"))
  expect tab.texts(css(".belief")) == ["Pip thinks it means any ball."]
  expect tab.texts(css(".occasions p")) == [
    "You said “zib wug” while pointing at the red ball.",
    "You said “wug” while playing with the green ball.",
  ]
  expect tab.texts(css(".rivals li")) == ["anything at all"]
  tab.press("escape")
  expect not tab.is_visible(css(".belief"))
}

test "an occasion that the guess goes against is marked" {
  tab = open_tab("/")
  teach(tab, "quack", "Point", "yellow duck")
  teach(tab, "quack", "Point", "yellow duck")
  tab.click("Fetch it")
  wait(5s)
  tab.click("No")
  tab.click(role(:button, "quack"))
  expect tab.texts(css(".denied p"))
    == ["You said that the yellow duck isn't “quack”. This one doesn't fit, but it's outvoted."]
  expect tab.count(css(".occasions .warning")) == 1
}

test "the pet can be invited to ask about an older word" {
  tab = open_tab("/")
  teach_dinner(tab)
  teach(tab, "wug", "Point", "red ball")
  tab.click(role(:button, "nom"))
  tab.click("Let Pip ask about “nom”")
  expect not tab.is_visible(css(".belief")) and question(tab).ends_with("“nom”?")
}

test "resting on a word lights up its things in the house" {
  tab = open_tab("/")
  teach_dinner(tab)
  tab.hover(css(".entry"))
  expect tab.count(css(".faded")) == 20
  expect tab.count(css(".pickable[aria-label^='blue bowl'] .faded")) == 0
  tab.hover(css("h1"))
  expect tab.count(css(".faded")) == 0
}
