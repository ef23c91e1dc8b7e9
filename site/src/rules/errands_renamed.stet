// The proof that new spellings make no difference to what a pet fetches or wishes for.
part of errands

pub proof fn renaming_keeps_what_is_fetched(
  after: [Entry],
  before: [Entry],
  spelling: pure fn(Text) -> Text,
  luck: u32,
) {
  require is_translation(after, before, spelling)

  claim fetch(after, luck) == fetch(before, luck)

  prove every scene: Scene {
    words_fitting(after, scene) == words_fitting(before, scene)
      and times_shown(after, scene.thing) == times_shown(before, scene.thing)
  } by {
    same_counts(after, before, spelling, scene)
  }

  if scenes.max_by(scene => words_fitting(before, scene)) is some(best)
      and scenes.max_by(scene => words_fitting(after, scene)) is some(best_after) {
    spec most = words_fitting(before, best)
    prove words_fitting(after, best_after) == most
    filter_same(
      scenes,
      scene => words_fitting(after, scene) == most,
      scene => words_fitting(before, scene) == most,
    )
    spec fitting = scenes.filter(scene => words_fitting(before, scene) == most)
    prove fitting.min_by(
      scene => (scene.deed != :point, times_shown(after, scene.thing), shuffled(scene, luck))
    )
      == fitting.min_by(
        scene => (scene.deed != :point, times_shown(before, scene.thing), shuffled(scene, luck))
      )
  }
}

proof fn same_counts(
  after: [Entry],
  before: [Entry],
  spelling: pure fn(Text) -> Text,
  scene: Scene,
) {
  require is_translation(after, before, spelling)

  claim words_fitting(after, scene) == words_fitting(before, scene)
  claim times_shown(after, scene.thing) == times_shown(before, scene.thing)

  if before.size > 0 {
    spec last = before.size - 1
    same_counts(after[..last], before[..last], spelling, scene)
  }
}

pub proof fn renaming_keeps_the_wish(
  after: [Occasion],
  before: [Occasion],
  spelling: pure fn(Text) -> Text,
  luck: u32,
) {
  require is_translation(dictionary(after), dictionary(before), spelling)

  claim wish(after, luck)?.scene == wish(before, luck)?.scene
  claim if wish(after, luck) is some(now) and wish(before, luck) is some(was) {
    is_translation(now.words, was.words, spelling)
  }

  same_wishable(dictionary(after), dictionary(before), spelling)
  if wish(before, luck) is some(was) {
    same_description(dictionary(after), dictionary(before), spelling, was.scene)
  }
}

// The scenes that `wish` chooses among, and the words that it asks with.
spec fn wishable(entries: [Entry]) -> [Scene] {
  opaque

  scenes.filter(scene => is_meal_or_game(scene) and entries.any(entry => singles_out(entry, scene)))
}

spec fn description(wanted: Scene, entries: [Entry]) -> [Entry] {
  opaque

  picks(entries.filter(entry => entry.guess().fits(wanted)), scenes, longest_wish)
}

proof fn same_wishable(after: [Entry], before: [Entry], spelling: pure fn(Text) -> Text) {
  require is_translation(after, before, spelling)

  claim wishable(after) == wishable(before)

  unfold wishable(after)
  unfold wishable(before)
  prove every at in 0..before.size { after[at].guess() == before[at].guess() }
  filter_same(
    scenes,
    scene => is_meal_or_game(scene) and after.any(entry => singles_out(entry, scene)),
    scene => is_meal_or_game(scene) and before.any(entry => singles_out(entry, scene)),
  )
}

proof fn same_description(
  after: [Entry],
  before: [Entry],
  spelling: pure fn(Text) -> Text,
  scene: Scene,
) {
  require is_translation(after, before, spelling)

  claim is_translation(description(scene, after), description(scene, before), spelling)

  unfold description(scene, after)
  unfold description(scene, before)
  filter_translation(after, before, spelling, entry => entry.guess().fits(scene))
  same_picks(
    after.filter(entry => entry.guess().fits(scene)),
    before.filter(entry => entry.guess().fits(scene)),
    spelling,
    scenes,
    longest_wish,
  )
}

// The same words as the loop in `describe` picks, in a form that suits a proof by induction.
spec fn picks(usable: [Entry], possible: [Scene], room: Int) -> [Entry] {
  opaque

  require possible.size <= scenes.size

  decreases room

  if room <= 0 { return [] }
  best = usable.min_by(entry => possible.count(scene => entry.guess().fits(scene))) else return []
  if possible.all(scene => best.guess().fits(scene)) { return [] }
  [best] + picks(usable, possible.filter(scene => best.guess().fits(scene)), room - 1)
}

proof fn same_picks(
  after: [Entry],
  before: [Entry],
  spelling: pure fn(Text) -> Text,
  possible: [Scene],
  room: Int,
) {
  require is_translation(after, before, spelling) and possible.size <= scenes.size
  decreases room

  claim is_translation(picks(after, possible, room), picks(before, possible, room), spelling)

  unfold picks(after, possible, room)
  unfold picks(before, possible, room)
  if room > 0
      and before.min_by(entry => possible.count(scene => entry.guess().fits(scene))) is some(best)
      and after.min_by(entry => possible.count(scene => entry.guess().fits(scene))) is some(twin) {
    prove every at in 0..before.size {
      possible.count(scene => after[at].guess().fits(scene))
        == possible.count(scene => before[at].guess().fits(scene))
    }

    prove is_translation([twin], [best], spelling)
    prove possible.filter(scene => best.guess().fits(scene))
      == possible.filter(scene => twin.guess().fits(scene))
    same_picks(
      after,
      before,
      spelling,
      possible.filter(scene => best.guess().fits(scene)),
      room - 1,
    )
  }
}
