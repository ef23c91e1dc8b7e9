import ./helpers { said, things_shaped }

// Pip takes both words to mean a red ball, and both were meant for any ball.
fn nearly_there() -> Family {
  var family = Family()
  family.hear(said("zib dax", :point, :red_ball))
  for word in ["zib", "dax"] {
    family.set_note(word, Note { things: things_shaped(:ball), doing: :whatever })
  }

  family
}

fn teach(edit family: Family, phrase: Str, thing: Thing) -> Text? {
  (before, lesson) = (copy family, said(phrase, :point, thing))
  family.hear(lesson)
  breakthrough(lesson.words, before, family)
}

test "the phrase decides which word comes first, and not the dictionary" {
  var family = nearly_there()
  expect teach(edit family, "wug dax zib", :blue_ball) == "dax"
  expect understands(family, "zib") and not understands(family, "wug")
}

test "a word that was already understood is passed over" {
  var family = nearly_there()
  expect teach(edit family, "dax", :blue_ball) == "dax"
  expect teach(edit family, "dax zib", :blue_ball) == "zib"
  expect teach(edit family, "dax zib", :green_ball) is none
}

test "a word that's new to this pet can be understood at its first hearing" {
  var family = nearly_there()
  family.hatch()
  family.hear(said("wug", :point, :red_ball))
  family.set_note("wug", Note { things: [:red_ball], doing: :whatever })
  family.visit(0)
  expect not understands(family, "wug")
  expect teach(edit family, "wug", :red_ball) == "wug"
}
