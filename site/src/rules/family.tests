import ./diary { dictionary }
import ./helpers { said, told }

fn words_of(pet: Pet) -> List<Text> { dictionary(pet.diary).map(entry => entry.word) }

fn with_baby() -> Family {
  var family = Family()
  family.hear(said("nom zib", :feed, :kibble))
  family.hatch()
  family
}

test "a family is new again once its only lesson is forgotten, but not if it has a baby" {
  var family = Family()
  expect family.is_new()
  family.hear(said("nom", :feed, :kibble))
  expect not family.is_new()
  family.forget(0)
  expect family.is_new() and family == Family()
  family.hatch()
  expect not family.is_new()
}

test "only the pet that's out hears a word" {
  var family = with_baby()
  family.hear(said("wug", :play, :red_ball))
  family.visit(0)
  family.hear(said("dax", :play, :red_ball))
  expect family.pets.map(words_of) == [["nom", "zib", "dax"], ["nom", "zib", "wug"]]
}

test "only the pet that's out forgets" {
  var family = with_baby()
  family.hear(said("wug", :play, :red_ball))
  parent = copy family.pets[0]
  family.forget(0)
  expect family.pets[0] == parent and words_of(family.pets[1]) == ["zib", "wug"]
}

test "forgetting the last use of a word forgets the answers about it" {
  var family = Family()
  family.hear(said("nom zib", :feed, :kibble))
  family.hear(said("zib", :point, :blue_ball))
  family.hear(told(:no, "nom", :point, :milk))
  family.hear(told(:no, "zib", :point, :milk))
  family.hear(told(:yes, "nom zib", :point, :fish))
  family.forget(0)
  expect family.pet().diary == [
    said("zib", :point, :blue_ball), told(:no, "zib", :point, :milk),
    told(:yes, "zib", :point, :fish),
  ]
}

test "a word is renamed for the whole family, unless any pet has the new spelling" {
  var family = with_baby()
  family.hear(said("wug", :play, :red_ball))
  family.visit(0)
  expect not family.rename("nom", "wug")
  expect family.rename("nom", "nom")
  expect family.rename("nom", "yum")
  expect family.pets.map(words_of) == [["yum", "zib"], ["yum", "zib", "wug"]]
}

test "a family reads back as it was saved, and a broken one isn't read" {
  expect json.try_decode<Family>(json.encode(with_baby())) == with_baby()
  expect json.try_decode<Family>(`{"pets":[],"visiting":0}`) is none
  expect json.try_decode<Family>(`{"pets":[{"parent":0}],"visiting":0}`) is none
}

const milk_note = Note { things: [:milk], doing: :eating }
const duck_note = Note { things: [:red_duck], doing: :whatever }

fn with_notes() -> Family {
  var family = with_baby()
  family.set_note("nom", milk_note)
  family.set_note("zib", duck_note)
  family
}

test "a note can be changed and removed, and only a known word can have one" {
  var family = with_notes()
  family.set_note("nom", duck_note)
  family.set_note("zib", none)
  family.set_note("wug", milk_note)
  expect family.notes.keys() == ["nom"] and family.notes.get("nom") == duck_note
  expect family.pets == with_baby().pets
}

test "a note follows its word's renaming, and stays put if that's refused" {
  var family = with_notes()
  expect not family.rename("nom", "zib") and family.rename("nom", "nom")
  expect family == with_notes()
  expect family.rename("nom", "yum")
  expect ["nom", "yum", "zib"].map(word => family.notes.get(word)) == [none, milk_note, duck_note]
}

test "a note lasts until the last pet forgets its word" {
  var family = with_notes()
  family.visit(0)
  family.forget(0)
  expect family.notes == with_notes().notes
  family.visit(1)
  family.forget(0)
  expect family.notes.keys() == ["zib"]
}

test "notes read back as they were saved, whatever their words" {
  var family = with_notes()
  expect family.rename("nom", each("constructor", "7", "🍎"))
  expect json.try_decode<Family>(json.encode(family)) == family
}

test "a save from before there were notes opens with none" {
  lesson =
    `{"teacher":"you","telling":"said","scene":{"deed":"feed","thing":"milk"},"words":["nom"]}`
  var family = Family()
  family.hear(said("nom", :feed, :milk))
  expect json.try_decode<Family>(`{"pets":[{"diary":[` + lesson + `]}],"visiting":0}`) == family
}

expect [0, 7, 8].map(pet => pet_name(Size(pet))) == ["Pip", "Clover", "Pip 2"]
