// Puts meanings and occasions into English, for the person. The pet never sees any of it.
import ./rules/diary { Entry, Occasion }
import ./rules/house { Scene, Shape }
import ./rules/meaning { Cue, Meaning }
import ./rules/note { Note, full_score }

pub fn quoted(words: [Text]) -> Text { "“{words.join(" ")}”" }

pub fn scene_text(scene: Scene) -> Text {
  match scene.deed {
    :point => "the {scene.thing.label}"
    :feed => "eating the {scene.thing.label}"
    :play => "playing with the {scene.thing.label}"
  }
}

pub fn doing_text(scene: Scene) -> Text {
  match scene.deed {
    :point => "holds up the {scene.thing.label}"
    :feed => "nibbles the {scene.thing.label}"
    :play => "plays with the {scene.thing.label}"
  }
}

pub fn meaning_text(meaning: Meaning) -> Text {
  if meaning == :anything { return "anything at all" }
  if meaning is :one(:only(thing)) { return "only the {thing.label}" }

  var deed = "", place = "", shape: Shape? = none, adjectives = List<Text>()
  for cue in meaning.cues() {
    match cue {
      :eating => deed = "eating "
      :playing => deed = "playing with "
      :room(room) => place = " from the {room.label}"
      :shape(named) => shape = named
      :color(color) => adjectives.push(color.name)
      :bulk(bulk) => adjectives.insert(0, bulk.name)
      :spotty => adjectives.insert(0, "spotty")
      :food | :only(_) => {}
    }
  }

  "{deed}{noun_text(adjectives, shape, meaning.cues().has(:food))}{place}"
}

fn noun_text(adjectives: [Text], shape: Shape?, is_food: Bool) -> Text {
  before = adjectives.map(adjective => "{adjective} ").join("")
  match shape {
    some(:bowl | :cup) =>
      "{if is_food { "any food" } else { "anything" }} in a {before}{shape?.name else ""}"
    some(other) => "any {before}{other.name}"
    none if is_food => "any {before}food"
    none => "anything {adjectives.join(" and ")}".trim()
  }
}

pub fn certainty_text(entry: Entry) -> Text {
  if entry.is_sure() { "Sure" } else { "1 of {entry.tied.size} ideas" }
}

pub fn score_text(note: Note, guess: Meaning) -> Text {
  if note.is_understood(guess) { return "Understood" }
  "Agrees on {note.score(guess)} of {full_score}"
}

// What a Forget would cost, where `noted` has the words whose notes would go.
pub fn loss_text(name: Str, noted: [Text]) -> Text {
  word_goes = "That's the only time it was said, so {name} will lose it altogether."
  var named = noted.map(word => quoted([word]))
  last = named.pop() else return word_goes
  if named.is_empty() { return "{word_goes} Your note for {last} will go too." }
  "{word_goes} Your notes for {named.join(", ")} and {last} will go too."
}

pub fn occasion_text(occasion: Occasion, parent_name: Str) -> Text {
  who = if occasion.teacher == :you { "You" } else { parent_name }
  (words, scene) = (quoted(occasion.words), occasion.scene)
  match occasion.telling {
    :said => "{who} said {words} while {teaching_text(scene)}."
    :yes => "{who} agreed that {scene_text(scene)} is {words}."
    :no => "{who} said that {scene_text(scene)} isn't {words}."
  }
}

fn teaching_text(scene: Scene) -> Text {
  match scene.deed {
    :point => "pointing at the {scene.thing.label}"
    :feed => "serving the {scene.thing.label}"
    :play => "playing with the {scene.thing.label}"
  }
}
