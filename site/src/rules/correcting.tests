import ./diary { Occasion, look_up }
import ./helpers { Lesson, blue_bowl, diary_of, foods, said, told }
import ./note { note_for }

fn entry_in(diary: [Occasion]) -> Entry { look_up(diary, "nom") else panic("nom wasn't said") }

// Answers truly until the examples stop, and returns how many there were.
fn put_right(take diary: List<Occasion>, meant: Meaning) -> Int {
  note = note_for(meant)
  var answers = 0
  while helpful_example(entry_in(diary), note) is some(scene) {
    expect entry_in(diary).guess() != meant
    diary.push(told(if meant.fits(scene) { :yes } else { :no }, "nom", scene.deed, scene.thing))
    answers += 1
  }

  expect entry_in(diary).guess() == meant
  answers
}

test "after any one occasion, eight true answers are enough for any meaning" {
  set_time_limit(120s)
  for meant in meanings {
    for scene in scenes {
      expect put_right([said("nom", scene.deed, scene.thing)], meant) <= 8
    }
  }
}

test "any muddle can be put right" (lessons: List<Lesson>, at: u8) {
  _ = put_right(diary_of(lessons) + [said("nom", :feed, :fish)], meanings[Int(at) % meanings.size])
}

test "a meaning that has been refused fifty times can still be taught" {
  refusals = List.filled(50, told(:no, "nom", :point, :red_ball))
  habits = List.filled(50, said("nom", :point, :milk))
  expect put_right(refusals + habits, :both(:shape(:ball), :color(:red))) > 50
}

test "there's no example for a note that's understood, or too subtle" {
  entry = entry_in([said("nom", :feed, :kibble)])
  expect helpful_example(entry, Note { things: foods, doing: :eating }) is not none
  expect helpful_example(entry, note_for(blue_bowl)) is none
  expect helpful_example(entry, Note { things: [:milk, :red_boot], doing: :eating }) is none
}
