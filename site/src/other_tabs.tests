// Tabs share one family. A tab hears of another's save a moment late, and the person may click in
// between.
import test_tabs { css, open_tab, role }
import ./page_steps {
  Press, caption, first_forget, get_ready, is_in_view, last_forget, noted_dinner, open_with,
  question, ready_for_any_press, save_unheard, saved_family, submit_spelling, teach, teach_dinner,
  words,
}
import ./rules/diary
import ./rules/family { Family, pet_name }
import ./rules/helpers { said }
import ./rules/house { Thing }
import ./rules/note { Note }

with test_tabs

test "two tabs teach the same pet, and neither loses a lesson" {
  (first, second) = (open_tab("/"), open_tab("/"))
  teach(first, "nom", "Feed", "blue bowl of kibble")
  teach(second, "wug", "Point", "red ball")
  teach(first, "zib", "Point", "red duck")
  expect words(first) == ["zib", "wug", "nom"] and words(second) == words(first)
  expect caption(second) == "Pip is pleased to see you, and knows 3 words."
}

const apology = "Another tab has just changed the family, so that didn't count. Try it again."

test "Forget, in a tab that's behind, doesn't take another word's only lesson" {
  var family = ready_for_any_press()
  tab = open_with(family)
  tab.click(role(:button, "wug"))
  family.forget(0)
  save_unheard(tab, family)
  tab.click(first_forget)
  expect diary.has_heard(saved_family(tab).pet().diary, "nom")
}

test "an answer, in a tab that's behind, doesn't leave a hidden word that blocks its spelling" {
  var family = ready_for_any_press()
  tab = open_with(family)
  expect question(tab).ends_with("“nom”?")
  expect family.rename("nom", "grub")
  save_unheard(tab, family)
  tab.click("No")
  family = saved_family(tab)
  expect family.rename("grub", "nom")
}

test "a yes to Forget that another tab has overtaken is owned up to" {
  (first, second) = (open_with(ready_for_any_press()), open_tab("/"))
  first.click(role(:button, "dax"))
  first.click("Forget")
  teach(second, "zib", "Point", "red duck")
  first.click("Forget it")
  expect words(second).has("dax") and first.texts(css("dialog [role=alert]")) == [apology]
}

test "a confirmation that another tab has overtaken forgets nothing else" {
  (first, second) = (open_tab("/"), open_tab("/"))
  teach(first, "wug", "Point", "red ball")
  teach(first, "nom", "Feed", "red apple")
  for tab in [first, second] {
    tab.click(role(:button, "wug"))
    tab.click(last_forget)
  }

  first.click("Forget it")
  second.click("Forget it")
  expect words(first) == ["nom"]
}

test "a wish outlasts a renaming that a note has overtaken, but not a lesson that one has" {
  tab = open_tab("/")
  teach_dinner(tab)
  tab.click("What do you want?")
  expect question(tab) == "Pip is hungry, and asks for “nom”."
  dinner = saved_family(tab)

  tab.click(role(:button, "nom"))
  save_unheard(tab, noted_dinner())
  submit_spelling(tab, "grub")
  tab.click("Close")
  expect tab.texts(role(:alert)) == [apology]
  expect question(tab) == "Pip is hungry, and asks for “nom”."

  save_unheard(tab, dinner)
  tab.click("Feed")
  expect tab.texts(role(:alert)) == [apology]
  expect caption(tab) == "Pip is pleased to see you, and knows 1 word."
  expect question(tab).ends_with("Is this “nom”?")
  expect words(tab) == ["nom"] and tab.texts(css(".grounds")) == ["From 2 occasions ›"]
}

type OtherTab = teaches | forgets | renames | hatches | visits | starts_over | notes

fn after(other: OtherTab) -> Family {
  var family = ready_for_any_press()
  match other {
    :teaches => family.hear(said("zib", :play, :red_duck))
    :forgets => family.forget(0)
    :renames => _ = family.rename("nom", "grub")
    :hatches => family.hatch()
    :visits => family.visit(1)
    :starts_over => family = Family()
    :notes => family.set_note("dax", Note { things: [:fish], doing: :whatever })
  }

  family
}

test "no press changes a family that isn't the one on the screen, and the tab catches up" {
  (press, newest) = (each(Press.all), after(each(OtherTab.all)))
  tab = open_with(ready_for_any_press())
  button = get_ready(press, tab)
  save_unheard(tab, newest)
  tab.click(button)
  expect saved_family(tab) == newest
  expect tab.texts(role(:alert)).has(apology) and not tab.has_text(css("body"), "already has")

  if tab.count(css("dialog")) > 0 { tab.click("Close") }
  tab.click("{pet_name(newest.visiting)}'s dictionary")
  expect Set.of(words(tab)) == Set.of(diary.vocabulary(newest.pet().diary))

  var expected = newest
  expected.hear(said("blick", :point, :red_boot))
  teach(tab, "blick", "Point", "red boot")
  expect saved_family(tab) == expected and not tab.is_visible(role(:alert))
}

test "on a phone, the message that a press didn't count comes into view each time" {
  set_time_limit(120s)
  press = each(Press.all)
  var family = ready_for_any_press()
  tab = open_with(family)
  tab.resize(390, 500)
  button = get_ready(press, tab)
  for thing in [Thing.fish, :cactus] {
    family.set_note("wug", Note { things: [thing], doing: :whatever })
    save_unheard(tab, family)
    tab.click(button)
    message = if tab.count(css("dialog")) > 0 { "dialog [role=alert]" } else { "[role=alert]" }
    expect tab.texts(css(message)) == [apology] and is_in_view(tab, css(message), 500)
    if press == :forget_word { tab.click("Forget") }
  }
}
