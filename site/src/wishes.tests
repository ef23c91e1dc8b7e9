// While a wish waits, the person has to be able to see the things, and to read the buttons.
import test_tabs { BrowserTab, css, open_tab, wait }
import ./playing { caption, held, question, teach, write_note }
import ./rules/house { Thing }

with test_tabs

test "on a phone, all of Give's label is on its button, and tapping its end gives the thing" {
  tab = open_tab("/")
  tab.resize(390, 700)
  teach(tab, "nom", "Feed", "blue bowl of kibble")
  tab.click("What do you want?")
  expect question(tab) == "Pip is hungry, and asks for “nom”."
  give = "Give the blue bowl of kibble"
  expect not tab.overflows_horizontally(give)

  button = tab.bounding_box(give)
  tab.point_at(give, button.width - 16.0, button.height / 2.0)
  tab.pointer_down()
  tab.pointer_up()
  wait(2s)
  expect held(tab) == "kibble" and caption(tab).contains("The blue bowl of kibble")
}

fn expect_buttons_fit(tab: BrowserTab, panel: Str) {
  expect not tab.overflows_horizontally(css("{panel} button"))
  frame = tab.bounding_box(css(panel))
  buttons = tab.bounding_boxes(css("{panel} button"))
  for at, button in buttons {
    expect frame.x <= button.x and button.x + button.width <= frame.x + frame.width
    expect buttons[..at].all(other => not other.overlaps(button))
  }
}

// The layout changes after 640 and 960 px.
const widths: List<Int> = [320, 360, 390, 430, 640, 641, 961, 1280]

test "whichever thing is picked, each label is inside its button, and each button in the panel" {
  set_time_limit(120s)
  tab = open_tab("/")
  tab.resize(each(widths), 700)
  teach(tab, "nom", "Feed", "blue bowl of kibble")
  tab.click("What do you want?")
  wait(1s)
  for thing in Thing.all {
    tab.type("Thing", thing.name)
    expect tab.texts(css(".answers button")) == ["Give the {thing.label}", "Later"]
    expect_buttons_fit(tab, ".play")
  }
}

test "so are all the other buttons, even with the longest word" {
  set_time_limit(120s)
  word = "w".repeat(16)
  tab = open_tab("/")
  tab.resize(each(widths), 700)
  teach(tab, word, "Feed", "blue bowl of kibble")
  expect question(tab).ends_with("”?")
  expect_buttons_fit(tab, ".play")
  write_note(tab, word, [:milk], "only eating")
  expect_buttons_fit(tab, "dialog")
  tab.click("Close")
  expect_buttons_fit(tab, "aside")
  tab.click("Family")
  expect_buttons_fit(tab, "aside")
}
