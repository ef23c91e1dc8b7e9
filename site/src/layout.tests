// Measures whether the buttons hold their labels, and whether the bubbles keep to their places.
import test_tabs { BrowserTab, css, open_tab, wait }
import ./page_steps { caption, give, held, open_with, pet_says, question, teach, write_note }
import ./rules/family { Family }
import ./rules/helpers { said }
import ./rules/house { Thing }

with test_tabs

// The layout changes after 640 and 960 px.
const widths: List<Int> = [320, 360, 390, 430, 640, 641, 961, 1280]

test "on a phone, all of Give's label is on its button, and tapping its end gives the thing" {
  tab = open_tab("/")
  tab.resize(390, 700)
  teach(tab, "nom", "Feed", "blue bowl of kibble")
  tab.click("What do you want?")
  expect question(tab) == "Pip is hungry, and asks for “nom”."
  label = "Give the blue bowl of kibble"
  expect not tab.overflows_horizontally(label)

  button = tab.bounding_box(label)
  tab.point_at(label, button.width - 16.0, button.height / 2.0)
  tab.pointer_down()
  tab.pointer_up()
  wait(2s)
  expect held(tab) == "kibble" and caption(tab).contains("The blue bowl of kibble")
}

fn expect_buttons_fit(tab: BrowserTab, panel: Str) {
  expect not tab.overflows_horizontally(css("{panel} button"))
  frame = tab.bounding_box(css(panel))
  buttons = tab.bounding_boxes(css("{panel} button"))
  for at, button in buttons {
    expect frame.x <= button.x and button.x + button.width <= frame.x + frame.width
    expect buttons[..at].all(other => not other.overlaps(button))
  }
}

test "whichever thing is picked, a wish's buttons hold their labels and stay in the panel" {
  set_time_limit(120s)
  tab = open_tab("/")
  tab.resize(each(widths), 700)
  teach(tab, "nom", "Feed", "blue bowl of kibble")
  tab.click("What do you want?")
  wait(1s)
  for thing in Thing.all {
    tab.type("Thing", thing.name)
    expect tab.texts(css(".answers button")) == ["Give the {thing.label}", "Later"]
    expect_buttons_fit(tab, ".play")
  }
}

test "even with the longest word, every panel's buttons hold their labels and stay inside it" {
  set_time_limit(120s)
  word = "w".repeat(16)
  tab = open_tab("/")
  tab.resize(each(widths), 700)
  teach(tab, word, "Feed", "blue bowl of kibble")
  expect question(tab).ends_with("”?")
  expect_buttons_fit(tab, ".play")
  write_note(tab, word, [:milk], "only eating")
  expect_buttons_fit(tab, "dialog")
  tab.click("Close")
  expect_buttons_fit(tab, "aside")
  tab.click("Family")
  expect_buttons_fit(tab, "aside")
}

test "the longest phrase fits on a phone, and the buttons stay put when a question comes" {
  tab = open_tab("/")
  tab.resize(360, 740)
  teach(tab, "nom", "Feed", "blue bowl of kibble")
  before = tab.bounding_box("Feed")
  wait(5s)
  expect tab.is_visible("Yes") and tab.bounding_box("Feed") == before

  teach(
    tab,
    ["a", "b", "c", "d", "e", "f"].map(end => "w".repeat(15) + end).join(" "),
    "Play",
    "blue ball",
  )
  wait(1s)
  expect not tab.overflows_horizontally(css("html"))
}

test "on a phone, a phrase that's said upstairs isn't cut off by the top of the picture" {
  tab = open_tab("/")
  tab.resize(360, 740)
  teach(tab, "wibble wobble gorble zibble mimsy borogove", "Point", "blue bowl of buttons")
  wait(1s)
  expect tab.bounding_box(css(".heard")).y >= tab.bounding_box(css(".stage")).y
}

fn expect_inside_picture(tab: BrowserTab, target: Str) {
  (bubble, stage) = (tab.bounding_box(target), tab.bounding_box(css(".stage")))
  expect stage.x <= bubble.x and bubble.x + bubble.width <= stage.x + stage.width
  expect stage.y <= bubble.y and bubble.y + bubble.height <= stage.y + stage.height
}

test "the longest phrase stays inside the picture, whichever thing it's said about" {
  set_time_limit(120s)
  tab = open_tab("/")
  tab.set_reduced_motion(true)
  tab.resize(each(360, 1280), 800)
  tab.type("Your words", "wobblegobblewump ".repeat(6))
  for thing in Thing.all {
    tab.type("Thing", thing.name)
    tab.click("Point")
    expect_inside_picture(tab, css(".heard"))
  }
}

// What it wishes for is luck.
fn ask_until(tab: BrowserTab, words: [Text]) {
  for _ in 0..100 {
    tab.click("What do you want?")
    asked = question(tab)
    if words.all(word => asked.contains(word)) { return }
  }

  panic("it never wished with all of those words")
}

fn expect_things_in_sight(tab: BrowserTab) {
  (bubble, things) = (tab.bounding_box(css(".said")), tab.bounding_boxes(css(".pickable")))
  expect things.size == 24 and things.all(thing => not thing.overlaps(bubble))
  expect_inside_picture(tab, css(".said"))
}

test "a wish's bubble doesn't hide the thing that's wished for" {
  set_time_limit(120s)
  tab = open_tab("/")
  for thing in ["duck", "apple", "bear"] { teach(tab, "snugglewumpus", "Point", "yellow {thing}") }
  for color in ["yellow", "red", "blue"] { teach(tab, "bouncy", "Point", "{color} ball") }
  ask_until(tab, ["bouncy", "snugglewumpus"])
  for width in [1280, 320, 390] {
    tab.resize(width, 700)
    expect_things_in_sight(tab)
    expect tab.texts(css(".question b")) == ["“bouncy snugglewumpus”"]
  }

  give(tab, "yellow ball")
  expect caption(tab) == "The yellow ball! That's just what Pip wanted."
}

test "no bubble covers a thing while a wish waits, through a wrong gift and a celebration too" {
  set_time_limit(120s)
  (letter, length) = each(("w", 0), ("w", 15), ("🐕", 15))
  words: List<Text> = ["1", "2", "3"].map(end => letter.repeat(length) + end)

  // Only the cup of pencils is blue, big and spotty, and it takes all three words to say so.
  var family = Family()
  for thing in Thing.all {
    for at, fits in [thing.color == :blue, thing.bulk == :big, thing.is_spotty] {
      if fits { family.hear(said(words[at], :point, thing)) }
    }
  }

  tab = open_with(family)
  ask_until(tab, words)
  wish = pet_says(tab).replace("!", "")
  expect wish.words().list().size == 3
  for width in widths {
    tab.resize(width, 700)
    expect_things_in_sight(tab)
    expect tab.texts(css(".question b")) == ["“{wish}”"]
    expect not tab.overflows_horizontally(css(".conversation"))
    give(tab, "green apple")
    expect_things_in_sight(tab)
    wait(3s)
  }

  tab.resize(320, 700)
  write_note(tab, words[0], Thing.all.filter(thing => thing.color == :blue), "whatever we do")
  tab.click("Close")
  expect pet_says(tab) == "{words[0]}!"
  expect_things_in_sight(tab)
}
