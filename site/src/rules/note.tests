import ./helpers { blue_bowl, foods, things_shaped }

const red_ball = Meaning.both(:shape(:ball), :color(:red))

fn things_under(mistake: Mistake, note: Note, guess: Meaning) -> List<Thing> {
  Thing.all.filter(thing => note.mistake_about(thing, guess) == mistake)
}

test "blue bowls are a poor guess at eating food, in three ways" {
  note = Note { things: foods, doing: :eating }
  expect note.score(blue_bowl) == 14
  expect things_under(:too_many, note, blue_bowl) == [:buttons, :cactus]
  expect things_under(:missed, note, blue_bowl)
    == [:noodles, :cocoa, :green_apple, :red_apple, :milk, :yellow_apple]
  expect things_under(:wrong_doing, note, blue_bowl) == [:kibble, :fish]
  expect Note { ..note, doing: :whatever }.score(blue_bowl) == 16
}

test "the right things aren't enough without the right doing" {
  doing = each(Doing.all)
  note = Note { things: [:red_ball], doing }
  expect note.is_understood(red_ball) == (doing == :whatever)
  expect note.score(red_ball) == if doing == :whatever { 24 } else { 23 }
  expect note.is_too_subtle() == (doing != :whatever) and note.nearest() == red_ball
}

test "bears and ducks are too subtle, and the tie goes to ducks" {
  note = Note { things: things_shaped(:bear) + things_shaped(:duck), doing: :whatever }
  expect note.is_too_subtle() and note.score(:anything) == 6
  expect note.score(:one(:shape(:duck))) == 21 and note.score(:one(:shape(:bear))) == 21
  expect note.nearest() == :one(:shape(:duck))
}

test "settling for any meaning gives a note that it alone understands" {
  for settled in meanings {
    note = note_for(settled)
    expect meanings.filter(meaning => note.is_understood(meaning)) == [settled]
  }
}

test "a note with nothing in it can't be read" {
  expect json.try_decode<Note>(`{"things":["milk"],"doing":"eating"}`)
    == Note { things: [:milk], doing: :eating }
  expect json.try_decode<Note>(`{"things":[],"doing":"eating"}`) is none
}

test "each thing that isn't agreed on is pictured once, where it's wrong" (note: Note, at: u8) {
  guess = meanings[Int(at) % meanings.size]
  pictured = Mistake.all.flat_map(mistake => note.examples_of(mistake, guess))
  expect pictured.all(scene => guess.fits(scene) != note.covers(scene))
  expect pictured.size == 24 - note.score(guess)
  expect Set.of(pictured.map(scene => scene.thing)).size == pictured.size
}
