// What ends up in view when several things pull the page their way.
import test_tabs { css, open_tab, role, wait }
import ./page_steps {
  expect_warning_in_view, is_in_view, noted_kibble, submit_spelling, teach, write_note,
}
import ./rules/helpers { foods }

with test_tabs

test "on a phone, inviting a question brings the house back into view" {
  tab = open_tab("/")
  tab.resize(390, 700)
  teach(tab, "a b c d e f", "Point", "red ball")
  tab.click(role(:button, "f"))
  tab.click("Let Pip ask about “f”")
  wait(3s)
  expect tab.bounding_box(css(".stage")).y > -1.0
}

test "on a phone, a note's score and its celebration are in view together" {
  tab = open_tab("/")
  tab.resize(390, 500)
  teach(tab, "dax", "Point", "red ball")
  write_note(tab, "dax", [:red_ball], "whatever we do")
  expect is_in_view(tab, css("dialog .score"), 500) and is_in_view(tab, css(".banner"), 500)
}

test "on a phone, the warning leaves a score, a banner and a refused spelling in view" {
  set_time_limit(120s)
  tab = open_tab("/")
  tab.resize(320, 480)
  tab.set_storage_full(true)
  teach(tab, "nom dax", "Feed", "blue bowl of kibble")
  write_note(tab, "nom", foods, "only eating")
  for _ in 0..2 {
    expect_warning_in_view(tab, 480)
    expect is_in_view(tab, css("dialog .score"), 480) and is_in_view(tab, "Put Pip right", 480)
    tab.click("Save note")
  }

  submit_spelling(tab, "dax")
  expect is_in_view(tab, css("dialog form [role=alert]"), 480)
  tab.click("Close")
  teach(tab, "nom", "Feed", "red apple")
  expect_warning_in_view(tab, 480)
  expect is_in_view(tab, css(".banner"), 480)
}

test "in a window with no room for both, the warning wins over a score and over a banner" {
  set_time_limit(120s)
  tab = noted_kibble()
  tab.resize(320, 160)
  tab.set_storage_full(true)
  teach(tab, "nom", "Feed", "red apple")
  expect is_in_view(tab, css("main > .unsaved"), 160) and not is_in_view(tab, css(".banner"), 160)

  // A word's page needs room for its margins too. Its note is saved unchanged, so that nothing but
  // the score brings the warning back.
  tab.resize(320, 200)
  write_note(tab, "nom", foods, "only eating")
  expect is_in_view(tab, css("dialog .unsaved"), 200)
  expect not is_in_view(tab, css("dialog .score"), 200)
}
