// Each way that a pet can speak, cut short by each way of taking its word away.
import test_tabs { BrowserTab, css, open_tab, role, wait }
import ./page_steps {
  fetch, first_forget, give, open_with, pet_says, start_over, submit_spelling, teach, words_spoken,
  write_note,
}
import ./rules/family { Family }
import ./rules/helpers { said }

with test_tabs

table Speech   | bubble: Str {
  asking       | "wug?"
  about_to_ask | ""
  cheering     | "wug!"
  back_with_it | "wug nom!"
  word_by_word | "wug?"
  wishing      | "wug!"
  restless     | "wug!"
  refusing     | "wug!"
  enjoying     | "wug ♥"
  put_right    | "wug?"
}

// Moss is out. Both pets take "nom" to mean anything at all, so it's no use for wishing.
fn mother_and_baby() -> Family {
  var family = Family()
  family.hear(said("nom", :point, :red_ball))
  family.hear(said("nom", :feed, :milk))
  family.hatch()
  family
}

// Says "wug" just once, so that forgetting one occasion loses it.
fn start(speech: Speech, tab: BrowserTab) {
  teach(tab, "wug", "Point", "yellow duck")
  if speech == :about_to_ask { return }
  wait(5s)
  match speech {
    :asking | :about_to_ask => {}
    :cheering => while tab.is_visible("No") {
      tab.click("No")
      wait(1.5s)
    }
    :back_with_it | :word_by_word => {
      fetch(tab, "wug nom")
      wait(5s)
      if speech == :word_by_word {
        tab.click("No")
        wait(1s)
      }
    }
    :put_right => {
      write_note(tab, "wug", [:milk], "whatever we do")
      tab.click("Put Moss right")
      wait(5s)
    }
    :restless => {
      tab.click("Later")
      wait(35s)
    }
    :wishing | :refusing | :enjoying => {
      tab.click("What do you want?")
      wait(1s)
      if speech != :wishing {
        give(tab, if speech == :enjoying { "yellow duck" } else { "red boot" })
        wait(1.5s)
      }
    }
  }
}

type Loss = visit_parent | forget | rename | start_over

fn cause(loss: Loss, tab: BrowserTab) {
  if loss is :forget | :rename { tab.click(role(:button, "wug")) }
  match loss {
    :visit_parent => for button in ["Family", "Play with Pip"] { tab.click(button) }
    :forget => for button in [first_forget, "Forget it"] { tab.click(button) }
    :rename => submit_spelling(tab, "quack")
    :start_over => start_over(tab)
  }
}

test "a pet stops saying a word as soon as the one that's out hasn't heard it" {
  (speech, loss, is_in_other_tab) = (each(Speech.all), each(Loss.all), each(false, true))
  tab = open_with(mother_and_baby())
  start(speech, tab)
  expect pet_says(tab) == speech.bubble

  cause(loss, if is_in_other_tab { open_tab("/") } else { tab })
  for _ in 0..8 {
    expect not words_spoken(tab).has("wug") and not tab.has_text(css(".conversation"), "wug")
    wait(700ms)
  }
}
