import ./rules/meaning { meanings }

expect meaning_text(:both(:shape(:bowl), :color(:blue))) == "anything in a blue bowl"
expect meaning_text(:both(:shape(:cup), :food)) == "any food in a cup"
expect meaning_text(:both(:shape(:ball), :playing)) == "playing with any ball"
expect meaning_text(:both(:shape(:duck), :bulk(:little))) == "any little duck"
expect meaning_text(:both(:color(:red), :food)) == "any red food"
expect meaning_text(:both(:color(:red), :spotty)) == "anything spotty and red"
expect meaning_text(:both(:eating, :room(:lounge))) == "eating anything from the living room"
expect meaning_text(:one(:only(:fish))) == "only the blue bowl of fish"

test "no two meanings read the same" {
  expect Set.of(meanings.map(meaning_text)).size == meanings.size
}
