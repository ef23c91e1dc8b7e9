import ./helpers { Lesson, diary_of, said }

const dinners = [said("nom", :feed, :kibble), said("nom", :feed, :fish)]

const red_and_ball = [
  said("zib wug", :point, :red_ball),
  said("zib", :point, :red_bear),
  said("wug", :point, :green_ball),
]

test "dinner turns out to be any blue bowl, and it tries the ones it hasn't been shown" {
  brought = Set.of(
    List.filled_by(20, i => i).filter_map(luck => fetch(dictionary(dinners), u32(luck))?.thing)
  )
  expect brought.size == 2 and brought.has(:buttons) and brought.has(:cactus)
}

test "two words pick out what neither would alone" (luck: u32) {
  expect fetch(dictionary(red_and_ball), luck) == Scene { deed: :point, thing: :red_ball }
}

test "when nothing fits every word, a pet brings what fits the most" (luck: u32) {
  entries = dictionary(red_and_ball + [said("quack", :point, :blue_duck)])
  expect fetch(entries, luck) == Scene { deed: :point, thing: :red_ball }
}

test "a word for playing makes a pet play with what it fetches" (luck: u32) {
  diary = [
    said("whee", :play, :red_ball), said("whee", :play, :milk), said("wug", :point, :blue_duck),
  ]
  expect fetch(dictionary(diary), luck) == Scene { deed: :play, thing: :blue_duck }
}

test "a pet with no words, or only one for everything, can't ask" (luck: u32) {
  expect wish([], luck) is none
  expect wish([said("the", :point, :red_ball), said("the", :feed, :milk)], luck) is none
}

test "a wish uses each word that helps, and no other" {
  entries = dictionary(red_and_ball + [said("the", :point, :red_ball), said("the", :feed, :milk)])
  expect describe(Scene { deed: :play, thing: :red_ball }, entries).map(entry => entry.word)
    == ["wug", "zib"]
  expect describe(Scene { deed: :feed, thing: :noodles }, entries).map(entry => entry.word)
    == ["zib"]
}

test "a pet that has wished for a blue bowl takes the buttons" {
  wished = Wish { scene: Scene { deed: :feed, thing: :fish }, words: dictionary(dinners) }
  expect wished.react(:fish) == :just_right
  expect wished.react(:buttons) == :near_enough
  expect wished.react(:noodles) == :refused("nom")
}

test "a refusal blames the word that doesn't fit, wherever it comes in the wish" {
  wished = Wish { scene: Scene { deed: :play, thing: :red_ball }, words: dictionary(red_and_ball) }
  expect wished.phrase() == ["zib", "wug"]
  expect wished.react(:blue_ball) == :refused("zib")
  expect wished.react(:red_boot) == :refused("wug")
}

test "a pet never refuses the thing that it wished for" (lessons: List<Lesson>, luck: u32) {
  wished = wish(diary_of(lessons), luck) else return
  expect wished.react(wished.scene.thing) == :just_right
}
