import ./helpers { Lesson, blue_bowl, diary_of, said, told }

test "a new pet knows nothing" { expect dictionary([]).is_empty() }

test "each word of a phrase is narrowed by its own occasions" {
  entries = dictionary([
    said("zib wug", :point, :red_ball),
    said("zib dax", :point, :red_bear),
    said("wug", :point, :green_ball),
  ])
  expect entries.map(entry => entry.word) == ["zib", "wug", "dax"]
  expect entries.map(entry => entry.clues.map(clue => clue.occasion)) == [[0, 1], [0, 2], [1]]
  expect entries.map(entry => entry.guess())
    == [:one(:color(:red)), :one(:shape(:ball)), :both(:shape(:bear), :color(:red))]
}

test "saying a word twice in one breath is one occasion" {
  [entry] = dictionary([said("nom nom", :feed, :kibble)]) else panic("there should be one word")
  expect entry.clues.size == 1 and entry.guess() == blue_bowl
}

test "an answer doesn't teach a word that was never said" {
  expect dictionary([told(:yes, "nom", :feed, :kibble)]).is_empty()
}

test "no word is listed twice" (lessons: List<Lesson>) {
  words = dictionary(diary_of(lessons)).map(entry => entry.word)
  expect Set.of(words).size == words.size
}
