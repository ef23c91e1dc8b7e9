// When the pet is pleased with an answer. celebration.tests has its cheers for "Understood".
import test_tabs { BrowserTab, css, open_tab, wait }
import ./playing { caption, guesses, pet_says, question, teach }

with test_tabs

fn is_cheering(tab: BrowserTab) -> Bool { tab.count(css(".pet .antic-cheer")) > 0 }

test "a pet that's sure cheers a yes to its fetch, but not a no that it outvotes" {
  is_yes = each(true, false)
  tab = open_tab("/")
  for thing in ["yellow bear", "red duck", "blue ball", "green apple", "red boot"] {
    teach(tab, "wug", "Point", thing)
  }

  tab.click("Fetch it")
  expect question(tab).ends_with("Is this “wug”?")
  tab.click(if is_yes { "Yes" } else { "No" })
  expect guesses(tab) == ["anything at all"] and tab.texts(css(".entry .badge")) == ["Sure"]
  expect tab.texts(css(".grounds")) == ["From 6 occasions ›"]
  expect caption(tab).starts_with("Hmm. That goes against") == not is_yes
  for _ in 0..3 {
    expect is_cheering(tab) == is_yes and pet_says(tab) == if is_yes { "wug!" } else { "" }
    wait(700ms)
  }
}
