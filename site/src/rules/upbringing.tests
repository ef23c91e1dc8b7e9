import ./helpers { Lesson, blue_bowl, diary_of, said }

test "a baby is shown the buttons for dinner, and believes it" {
  baby = bring_up([said("nom", :feed, :kibble), said("nom", :feed, :fish)])
  expect baby[0] == Occasion { ..said("nom", :point, :buttons), teacher: :parent }
  expect dictionary(baby).map(entry => entry.tied) == [[blue_bowl]]
}

test "every meaning can be passed on" {
  for meaning in meanings {
    var baby = List<Occasion>()
    teach(edit baby, Entry { word: "nom", clues: [], tied: [meaning] })
    expect look_up(baby, "nom")?.tied == [meaning]
  }
}

test "a grandchild has its grandparent's words, in the same order" (lessons: List<Lesson>) {
  guesses = dictionary(diary_of(lessons)).map(entry => (entry.word, entry.guess()))
  grandchild = bring_up(bring_up(diary_of(lessons)))
  expect dictionary(grandchild).map(entry => (entry.word, entry.guess())) == guesses
}

test "a baby can be talked out of what it was taught" {
  var baby = bring_up([said("nom", :feed, :kibble), said("nom", :feed, :fish)])
  baby += [said("nom", :feed, :noodles), said("nom", :feed, :red_apple), said("nom", :feed, :milk)]
  expect look_up(baby, "nom")?.guess() != blue_bowl
}
