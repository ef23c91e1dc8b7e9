import test_tabs { BrowserTab, css, open_tab, role }
import ../page_steps {
  is_in_view, noted_dinner, open_with, page_score, saved_family, teach, write_note,
}
import ../rules/family { Family }
import ../rules/house { Thing }
import ../rules/helpers { said, things_shaped }

with test_tabs

fn pictured(tab: BrowserTab, mistake: Mistake) -> List<Text> {
  picture = ".mistake-{mistake.name} .picture"
  List.filled_by(
    tab.count(css(picture)),
    at => tab.attribute(css("{picture}:nth-of-type({at + 1})"), "aria-label") else "",
  )
}

test "each disagreement is pictured under its heading" {
  tab = open_with(noted_dinner())
  tab.click(role(:button, "nom"))
  expect tab.texts(css(".mistake h4")) == ["Too many", "Missed", "Right thing, wrong doing"]
  expect pictured(tab, :too_many) == ["the blue bowl of buttons", "the blue bowl of cactus"]
  expect pictured(tab, :missed) == [
    "eating the red bowl of noodles", "eating the yellow cup of cocoa", "eating the green apple",
    "eating the red apple", "eating the green cup of milk", "eating the yellow apple",
  ]
  expect pictured(tab, :wrong_doing) == ["the blue bowl of kibble", "the blue bowl of fish"]
  expect not tab.is_visible(css(".too-subtle"))

  tab.click("whatever we do")
  tab.click("Save note")
  expect tab.texts(css(".mistake h4")) == ["Too many", "Missed"]
}

test "a note that's too subtle names the nearest meaning, which can be settled for" {
  tab = open_tab("/")
  teach(tab, "wug", "Point", "yellow bear")
  teach(tab, "wug", "Point", "red duck")
  write_note(tab, "wug", things_shaped(:bear) + things_shaped(:duck), "whatever we do")
  expect tab.texts(css(".belief")) == ["Pip is sure it means anything at all."]
  expect page_score(tab) == "Agrees on 6 of 24"
  expect tab.texts(css(".too-subtle"))
    == ["No pet can think of this. The nearest is any duck, at 21 of 24."]
  expect not tab.is_visible(role(:button, "Put Pip right"))

  // Settling replaces any ticks that haven't been saved, too.
  tab.click(role(:checkbox, "red ball"))
  tab.click("Settle for that")
  expect saved_family(tab).notes.get("wug")
    == Note { things: [:red_duck, :blue_duck, :yellow_duck], doing: :whatever }
  expect page_score(tab) == "Agrees on 3 of 24" and tab.count(css(".things :checked")) == 3
  expect not tab.is_visible(css(".too-subtle")) and tab.is_visible(role(:button, "Put Pip right"))
}

test "the right thing with a doing that no pet can think of is too subtle" {
  tab = open_tab("/")
  teach(tab, "dax", "Point", "red ball")
  write_note(tab, "dax", [:red_ball], "whatever we do")
  expect page_score(tab) == "Understood" and tab.texts(css(".verdict")).join("") == ""
  tab.click("only playing")
  tab.click("Save note")
  expect page_score(tab) == "Agrees on 23 of 24"
  expect tab.count(css(".mistake")) == 1 and pictured(tab, :wrong_doing) == ["the red ball"]
  expect tab.texts(css(".too-subtle"))
    == ["No pet can think of this. The nearest is any red ball, at 23 of 24."]
}

test "however many pictures there are, the score and its button come into view together" {
  set_time_limit(120s)
  (width, height) = each((320, 480), (320, 680), (390, 700), (700, 320), (1280, 720))
  var family = Family()
  family.hear(said("wug", :point, :red_ball))
  family.hear(said("wug", :point, :yellow_bear))
  tab = open_with(family)
  tab.resize(width, height)

  // Pip takes it to mean anything big, so every thing is under one of the three headings.
  write_note(tab, "wug", Thing.all.filter(it => it.bulk == :little or it == :kibble), "only eating")
  expect page_score(tab) == "Agrees on 0 of 24" and tab.count(css(".mistake")) == 3
  expect is_in_view(tab, css("dialog .score"), height)
    and is_in_view(tab, "Settle for that", height)
  tab.click("Settle for that")
  expect is_in_view(tab, css("dialog .score"), height) and is_in_view(tab, "Put Pip right", height)
}
