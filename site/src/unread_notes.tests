// A pet can't read notes, so it carries on as if they weren't being written.
import test_tabs { BrowserTab, css, open_tab, role, wait }
import ./page_steps {
  caption, fetch, held, is_cheering, is_cheering_for, noted_dinner, open_with, pet_says, question,
  save_heard, save_unheard, saved_family, teach, write_note,
}
import ./rules/helpers { said }

with test_tabs

type Occupation = asking | fetching | word_by_word | wishing | left_alone

// Left to itself, the pet would ask about "wug", which is its newest doubt.
fn occupy(occupation: Occupation, tab: BrowserTab) {
  teach(tab, "wug", "Point", "red ball")
  match occupation {
    :asking => teach(tab, "nom", "Feed", "blue bowl of fish")
    :fetching => fetch(tab, "wug")
    :word_by_word => {
      fetch(tab, "nom wug")
      wait(5s)
      tab.click("No")
    }
    :wishing => tab.click("What do you want?")
    :left_alone => {
      wait(5s)
      tab.click("Later")
    }
  }
}

fn doings(tab: BrowserTab) -> (List<Text>, Text, Text?) {
  (tab.texts(css(".conversation")), pet_says(tab), held(tab))
}

test "saving, changing or removing a note doesn't interrupt the pet, from either tab" {
  (occupation, is_in_other_tab) = (each(Occupation.all), each(false, true))
  tab = open_with(noted_dinner())
  writer = if is_in_other_tab { open_tab("/") } else { tab }
  occupy(occupation, tab)
  wait(5s)
  before = (doings(tab), copy saved_family(tab).pets)

  write_note(writer, "wug", [:red_ball], "whatever we do")
  writer.click("Close")
  write_note(writer, "nom", [:milk], "only playing")
  writer.click("Remove note")
  wait(5s)
  expect saved_family(tab).notes.keys() == ["wug"]
  expect (doings(tab), saved_family(tab).pets) == before
}

test "a note that's celebrated gets a cheer, and then the pet is just as it was" {
  tab = open_with(noted_dinner())
  occupy(each(Occupation.all), tab)
  wait(5s)
  (strip, bubble, thing) = doings(tab)
  write_note(tab, "nom", [:kibble, :fish, :buttons, :cactus], "whatever we do")
  expect doings(tab) == (strip, "nom!", thing) and is_cheering_for(tab, "nom")
  wait(2s)
  expect doings(tab) == (strip, bubble, thing) and not is_cheering(tab)
}

test "an answer that a note has overtaken can be given again" {
  tab = open_with(noted_dinner())
  occupy(:fetching, tab)
  asked = question(tab)
  var family = saved_family(tab)
  family.set_note("nom", none)
  save_unheard(tab, family)
  tab.click("Yes")
  expect saved_family(tab) == family and tab.has_text(role(:alert), "didn't count")
  expect question(tab) == asked

  tab.click("Yes")
  expect saved_family(tab).pet().diary.size == 4
}

test "another tab's change to a diary interrupts the pet, even if it just undoes this tab's" {
  tab = open_with(noted_dinner())
  occupy(:fetching, tab)
  expect question(tab).ends_with("“wug”?")
  var family = noted_dinner()
  if each(true, false) { family.hear(said("zib", :point, :milk)) }
  family.set_note("nom", none)
  save_heard(tab, family)
  expect caption(tab).starts_with("Pip is pleased to see you")
}
