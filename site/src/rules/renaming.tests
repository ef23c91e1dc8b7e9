import ./diary { dictionary }
import ./helpers { Lesson, diary_of, said }

test "words can trade places, since they're all renamed at once" {
  var renaming = Renaming()
  renaming["zib"] = "wug"
  renaming["wug"] = "zib"
  expect renamed([said("zib wug dax", :play, :red_ball)], renaming)
    == [said("wug zib dax", :play, :red_ball)]
}

test "spellings that sort the other way round give the same dictionary" (lessons: List<Lesson>) {
  renaming = Map.of(
    [("dax", "zzz"), ("nom", "wug"), ("wug", "nom"), ("zib", "a")],
    ((from, to)) => (Text(from), Text(to)),
  )
  before = dictionary(diary_of(lessons))
  after = dictionary(renamed(diary_of(lessons), renaming))
  expect after.map(entry => entry.word) == before.map(entry => respell(entry.word, renaming))
  expect after.map(entry => entry.tied) == before.map(entry => entry.tied)
}
