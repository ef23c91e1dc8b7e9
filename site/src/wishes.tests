// While a wish waits, the person has to be able to see the things, and to read the buttons.
import test_tabs { BrowserTab, css, open_tab, wait }
import ./playing { caption, held, question, teach }

with test_tabs

test "on a phone, all of Give's label is on its button, and tapping its end gives the thing" {
  tab = open_tab("/")
  tab.resize(390, 700)
  teach(tab, "nom", "Feed", "blue bowl of kibble")
  tab.click("What do you want?")
  expect question(tab) == "Pip is hungry, and asks for “nom”."
  give = "Give the blue bowl of kibble"
  expect not tab.overflows_horizontally(give)

  button = tab.bounding_box(give)
  tab.point_at(give, button.width - 16.0, button.height / 2.0)
  tab.pointer_down()
  tab.pointer_up()
  wait(2s)
  expect held(tab) == "kibble" and caption(tab).contains("The blue bowl of kibble")
}
