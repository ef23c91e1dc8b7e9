// A tab hears of another's save a moment late, and the person may click in between.
import json
import test_tabs { BrowserTab, css, open_tab, role }
import ./playing { open_with, question, saved_family, teach, words }
import ./rules/helpers { said }

with test_tabs

// Pip is out, and is asking about "nom". Its baby Moss has the same words.
fn on_screen() -> Family {
  var family = Family()
  family.hear(said("dax", :point, :milk))
  family.hear(said("wug", :point, :red_ball))
  family.hear(said("nom", :feed, :kibble))
  family.hear(said("wug", :point, :green_ball))
  family.hatch()
  family.visit(0)
  family
}

fn save_unheard(tab: BrowserTab, family: Family) {
  tab.store(:unsent, "family", json.encode(family), is_heard: false)
}

const apology = "Another tab has just changed the family, so that didn't count. Try it again."

test "Forget, in a tab that's behind, doesn't take another word's only lesson" {
  var family = on_screen()
  tab = open_with(family)
  tab.click(role(:button, "wug"))
  family.forget(0)
  save_unheard(tab, family)
  tab.click(css(".occasions li:first-child button"))
  expect diary.has_heard(saved_family(tab).pet().diary, "nom")
}

test "an answer, in a tab that's behind, doesn't leave a hidden word that blocks its spelling" {
  var family = on_screen()
  tab = open_with(family)
  expect question(tab).ends_with("“nom”?")
  expect family.rename("nom", "grub")
  save_unheard(tab, family)
  tab.click("No")
  family = saved_family(tab)
  expect family.rename("grub", "nom")
}

test "a yes to Forget that another tab has overtaken is owned up to" {
  (first, second) = (open_with(on_screen()), open_tab("/"))
  first.click(role(:button, "dax"))
  first.click("Forget")
  teach(second, "zib", "Point", "red duck")
  first.click("Forget it")
  expect words(second).has("dax") and first.texts(css("dialog [role=alert]")) == [apology]
}
