import ./rules/house { Deed, Thing, scenes }
import ./rules/meaning { meanings }

expect meaning_text(:both(:shape(:bowl), :color(:blue))) == "anything in a blue bowl"
expect meaning_text(:both(:shape(:cup), :food)) == "any food in a cup"
expect meaning_text(:both(:shape(:ball), :playing)) == "playing with any ball"
expect meaning_text(:both(:shape(:duck), :bulk(:little))) == "any little duck"
expect meaning_text(:both(:color(:red), :food)) == "any red food"
expect meaning_text(:both(:color(:red), :spotty)) == "anything spotty and red"
expect meaning_text(:both(:eating, :room(:lounge))) == "eating anything from the living room"
expect meaning_text(:one(:only(:fish))) == "only the blue bowl of fish"

test "no two meanings read the same" {
  expect Set.of(meanings.map(meaning_text)).size == meanings.size
}

// What someone who looks at the house would say of each thing, besides its label. This is written
// by hand, and not from the table in house.stet, so that a slip in either shows.
table looks(thing: Thing) -> Str {
  :kibble       => "big food kitchen"
  :fish         => "little food kitchen"
  :noodles      => "big spotty food kitchen"
  :cocoa        => "little food kitchen"
  :green_apple  => "big food kitchen"
  :red_duck     => "little spotty kitchen"
  :red_ball     => "big living room"
  :pencils      => "big spotty living room"
  :green_bear   => "big living room"
  :yellow_boot  => "little living room"
  :red_apple    => "little food living room"
  :blue_duck    => "little living room"
  :buttons      => "little spotty bedroom"
  :yellow_bear  => "big bedroom"
  :green_ball   => "little spotty bedroom"
  :red_boot     => "big bedroom"
  :milk         => "little food bedroom"
  :red_bear     => "little spotty bedroom"
  :cactus       => "big garden"
  :yellow_ball  => "big spotty garden"
  :green_boot   => "big spotty garden"
  :yellow_duck  => "big garden"
  :yellow_apple => "little food garden"
  :blue_ball    => "little garden"
}

const filler: List<Text> =
  "a all and any anything at from in only the with".words().list().map(word => Text(word))

// Reads a meaning as a person would: every word of it that matters has to be true of the scene.
fn describes(english: Str, scene: Scene) -> Bool {
  doing = match scene.deed {
    :point => ""
    :feed => "eating"
    :play => "playing"
  }

  truths = "{doing} {scene.thing.label} {looks(scene.thing)}"
  english.words().list().all(word => filler.has(word) or truths.words().list().has(word))
}

test "each of the 134 meanings covers just what its English says, and is pictured that way" {
  expect meanings.size == 134
  for meaning in meanings {
    described = scenes.filter(scene => describes(meaning_text(meaning), scene))
    expect scenes.filter(scene => meaning.fits(scene)) == described

    pictured = meaning.examples()
    expect pictured.all(scene => described.has(scene))
    expect pictured.map(scene => scene.thing)
      == Thing.all.filter(thing => described.any(scene => scene.thing == thing))
  }
}

test "a pet can think of any one feature, and any two that go together" {
  features = "bowl ball cup boot duck apple bear red blue yellow green big little spotty food eating playing kitchen living bedroom garden"
  thinkable = Set.of(meanings.map(meaning => scenes.filter(scene => meaning.fits(scene))))
  for first in features.words() {
    for second in features.words() {
      described = scenes.filter(scene => describes("{first} {second}", scene))
      expect described.is_empty() or thinkable.has(described)
    }
  }
}

test "a scene's English says what's being done" {
  ways = Deed.all.map(deed => Scene { deed, thing: :red_apple })
  expect ways.map(scene_text)
    == ["the red apple", "eating the red apple", "playing with the red apple"]
  expect ways.map(doing_text)
    == ["holds up the red apple", "nibbles the red apple", "plays with the red apple"]
}

expect loss_text("Moss", ["nom", "wug", "zib"])
  .ends_with("so Moss will lose it altogether. Your notes for “nom”, “wug” and “zib” will go too.")
