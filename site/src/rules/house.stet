// The things in the house, and what can be done with them.
import json { Json }

pub type Shape = bowl | ball | cup | boot | duck | apple | bear
pub type Color = red | blue | yellow | green
pub type Bulk = big | little

pub table Room | label: Str {
  kitchen      | "kitchen"
  lounge       | "living room"
  bedroom      | "bedroom"
  garden       | "garden"
}

// Every feature turns up in several combinations, so that a word can always be misunderstood. Two
// of the blue bowls hold dinner, for instance, and two don't.
pub table Thing | label: Str | shape: Shape | color: Color | bulk: Bulk | is_spotty: Bool
    | is_food: Bool | room: Room {
  kibble       | "blue bowl of kibble"  | :bowl  | :blue   | :big    | false | true  | :kitchen
  fish         | "blue bowl of fish"    | :bowl  | :blue   | :little | false | true  | :kitchen
  noodles      | "red bowl of noodles"  | :bowl  | :red    | :big    | true  | true  | :kitchen
  cocoa        | "yellow cup of cocoa"  | :cup   | :yellow | :little | false | true  | :kitchen
  green_apple  | "green apple"          | :apple | :green  | :big    | false | true  | :kitchen
  red_duck     | "red duck"             | :duck  | :red    | :little | true  | false | :kitchen
  red_ball     | "red ball"             | :ball  | :red    | :big    | false | false | :lounge
  pencils      | "blue cup of pencils"  | :cup   | :blue   | :big    | true  | false | :lounge
  green_bear   | "green bear"           | :bear  | :green  | :big    | false | false | :lounge
  yellow_boot  | "yellow boot"          | :boot  | :yellow | :little | false | false | :lounge
  red_apple    | "red apple"            | :apple | :red    | :little | false | true  | :lounge
  blue_duck    | "blue duck"            | :duck  | :blue   | :little | false | false | :lounge
  buttons      | "blue bowl of buttons" | :bowl  | :blue   | :little | true  | false | :bedroom
  yellow_bear  | "yellow bear"          | :bear  | :yellow | :big    | false | false | :bedroom
  green_ball   | "green ball"           | :ball  | :green  | :little | true  | false | :bedroom
  red_boot     | "red boot"             | :boot  | :red    | :big    | false | false | :bedroom
  milk         | "green cup of milk"    | :cup   | :green  | :little | false | true  | :bedroom
  red_bear     | "red bear"             | :bear  | :red    | :little | true  | false | :bedroom
  cactus       | "blue bowl of cactus"  | :bowl  | :blue   | :big    | false | false | :garden
  yellow_ball  | "yellow ball"          | :ball  | :yellow | :big    | true  | false | :garden
  green_boot   | "green boot"           | :boot  | :green  | :big    | true  | false | :garden
  yellow_duck  | "yellow duck"          | :duck  | :yellow | :big    | false | false | :garden
  yellow_apple | "yellow apple"         | :apple | :yellow | :little | false | true  | :garden
  blue_ball    | "blue ball"            | :ball  | :blue   | :little | false | false | :garden
}

pub type Deed = point | feed | play

// All that a pet notices while it hears a word.
pub data Scene { deed: Deed, thing: Thing }
pub Scene is Json

// Pointing comes first, so a search that takes the first match prefers the plainest scene.
pub const scenes: List<Scene> =
  Deed.all.flat_map(deed => Thing.all.map(thing => Scene { deed, thing }))

pub proof fn no_scene_is_left_out() {
  claim every scene: Scene { scenes.has(scene) }

  prove every scene: Scene { scenes[24 * Int(scene.deed) + Int(scene.thing)] == scene }
}

test "every scene is listed" (deed: Deed, thing: Thing) {
  expect scenes.has(Scene { deed, thing }) and scenes.size == 3 * 24
}
