import ./helpers { blue_bowl }
import ./house { Deed, Thing }

fn yes(deed: Deed, thing: Thing) -> Clue {
  Clue { occasion: 0, scene: Scene { deed, thing }, applies: true }
}

fn no(deed: Deed, thing: Thing) -> Clue { Clue { ..yes(deed, thing), applies: false } }

test "two dinners in blue bowls seem to be about blue bowls" {
  tied = best_meanings([yes(:feed, :kibble), yes(:feed, :fish)])
  expect tied[0] == blue_bowl
  expect tied.has(:one(:eating))
}

test "what the occasions have in common is all that's left" {
  clues = [yes(:point, :red_ball), yes(:play, :green_ball)]
  expect best_meanings(clues) == [:one(:shape(:ball)), :anything]
  expect best_meanings(clues.list() + [no(:point, :cocoa)]) == [:one(:shape(:ball))]
}

test "a word that's used for everything means anything at all" {
  expect best_meanings([yes(:point, :red_ball), yes(:feed, :milk)]) == [:anything]
}

test "a word that has only been refused has no meaning" {
  expect best_meanings([]).is_empty()
  expect best_meanings([no(:feed, :fish)]).is_empty()
}

test "one slip is outvoted" {
  balls = [yes(:point, :red_ball), yes(:point, :green_ball), yes(:point, :yellow_ball)].list()
  others = [no(:point, :red_boot), no(:point, :red_bear), no(:point, :cactus)].list()
  expect best_meanings(balls + others + [yes(:point, :cocoa)]) == [:one(:shape(:ball))]
}

test "a question separates the two meanings that it names" {
  expect question([blue_bowl, :one(:eating)]) == Question {
    scene: Scene { deed: :point, thing: :kibble },
    if_yes: blue_bowl,
    if_no: :one(:eating),
  }

  expect question([blue_bowl]) is none
  expect question([]) is none
}

test "from any one example, seven honest answers are enough to find any meaning" {
  for intended in meanings {
    for scene in scenes.filter(scene => intended.fits(scene)) {
      var clues: List<Clue> = [Clue { occasion: 0, scene, applies: true }]
      while question(best_meanings(clues)) is some(asked) {
        clues.push(Clue { occasion: 0, scene: asked.scene, applies: intended.fits(asked.scene) })
        expect clues.size <= 1 + 7
      }

      expect best_meanings(clues) == [intended]
    }
  }
}

test "even after contradictions, a pet asks exactly when there's a tie" (clues: List<Clue>) {
  tied = best_meanings(clues)
  expect (question(tied) is not none) == (tied.size > 1)
}
