import ./diary { dictionary }
import ./errands { fetch, wish }
import ./helpers { Lesson, diary_of, said }
import ./upbringing { bring_up }

test "words can trade places, since they're all renamed at once" {
  var renaming = Renaming()
  renaming["zib"] = "wug"
  renaming["wug"] = "zib"
  expect renamed([said("zib wug dax", :play, :red_ball)], renaming)
    == [said("wug zib dax", :play, :red_ball)]
}

// The new spellings sort the other way round, and two of them trade places.
fn backwards() -> Renaming {
  pairs = [("dax", "zzz"), ("nom", "wug"), ("wug", "nom"), ("zib", "a")]
  Map.of(pairs, ((from, to)) => (Text(from), Text(to)))
}

test "new spellings give the same dictionary" (lessons: List<Lesson>) {
  before = dictionary(diary_of(lessons))
  after = dictionary(renamed(diary_of(lessons), backwards()))
  expect after.map(entry => entry.word) == before.map(entry => respell(entry.word, backwards()))
  expect after.map(entry => entry.tied) == before.map(entry => entry.tied)
}

test "new spellings give the same errands, wishes and upbringing" (
  lessons: List<Lesson>,
  luck: u32,
) {
  before = diary_of(lessons)
  after = renamed(before, backwards())
  expect fetch(dictionary(after), luck) == fetch(dictionary(before), luck)
  expect wish(after, luck)?.scene == wish(before, luck)?.scene
  expect wish(after, luck)?.phrase()
    == wish(before, luck)?.phrase().map(word => respell(word, backwards()))
  expect bring_up(after) == renamed(bring_up(before), backwards())
}
