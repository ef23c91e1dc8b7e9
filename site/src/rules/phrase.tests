fn characters_where(is_wanted: fn(Char) -> Bool) -> List<Char> {
  var found = List<Char>()
  for code in 0..=0x10ffff {
    if Char.of(code) is some(letter) and is_wanted(letter) { found.push(letter) }
  }

  found
}

test "no invisible character makes a word, or changes one, wherever it's put" {
  phrase = "Nom, 'zig-zag' - wug!"
  for hidden in characters_where(unicode.is_default_ignorable) {
    expect read_phrase("{hidden}") fails Problem.no_words
    for at in 0..=phrase.size {
      expect read_phrase("{phrase[..at]}{hidden}{phrase[at..]}") == ["nom", "zig-zag", "wug"]
    }
  }
}

test "an invisible character is kept where it shapes an emoji or a joined-up letter" {
  word = each("❤\u{fe0f}", "1\u{fe0f}\u{20e3}", "🐕\u{200d}🦺", "می\u{200c}رود")
  expect read_phrase("{word}!") == [word]
}

expect respelled(" Nom, Dax nom’s NOM! ", "nom", "grub") == " grub, Dax nom’s grub! "
expect respelled("'nom’ ", "nom", "grub") == "grub "
expect respelled("Dax?", "nom", "grub") == "Dax?" and respelled("", "nom", "grub") == ""

// The box may hold more than a pet would listen to.
expect respelled("a b c d e f nom wobblegobblewumpus", "nom", "grub")
  == "a b c d e f grub wobblegobblewumpus"

expect read_phrase(respelled("dax nom", "nom", "\u{301}a")) == ["dax", "\u{301}a"]
expect read_phrase(respelled("ΟΔΟΣ.dax", "οδοσ", "grub")) == ["grub", "dax"]

test "respelling changes just that word, whatever was typed" (
  parts: List<Text>,
  chosen: u8,
  spelling: Text,
) {
  typed = parts.flat_map(part => [part, part]).join(each(" ", ".", "'"))
  words = words_in(typed)
  from: Text = words.get(Int(chosen) % max(words.size, 1)) else "nom"
  to: Text = words_in(spelling).first() else "grub"
  expect words_in(respelled(typed, from, to))
    == words.map(word => if word == from { to } else { word })
}
