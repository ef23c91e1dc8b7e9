import ./rules/diary { Occasion, dictionary, look_up }
import ./rules/helpers { Lesson, diary_of, said, told }
import ./rules/house { Deed, Scene }

// The last occasion is often about the first one's thing, since that's where a pet can get stuck.
test "the person is told to keep at it exactly when that's needed, and would work" (
  first: Scene,
  lessons: List<Lesson>,
  deed: Deed,
  thing: Thing?,
) {
  before = diary_of(lessons) + [said("nom", first.deed, first.thing)]
  last = told(each(:said, :yes, :no), "nom", deed, thing else first.thing)
  once = before + [last]
  often = before + List.filled(before.size + 1, last)
  expect progress("Pip", ["nom"], dictionary(before), dictionary(once)).ends_with("Keep at it!")
    == (look_up(once, "nom")?.guess() == look_up(before, "nom")?.guess()
      and not believes(once, last)
      and believes(often, last))
}

fn believes(occasions: [Occasion], occasion: Occasion) -> Bool {
  look_up(occasions, "nom")?.guess().fits(occasion.scene) == (occasion.telling != :no)
}
