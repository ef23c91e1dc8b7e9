fn characters_where(is_wanted: fn(Char) -> Bool) -> List<Char> {
  var found = List<Char>()
  for code in 0..=0x10ffff {
    if Char.of(code) is some(letter) and is_wanted(letter) { found.push(letter) }
  }

  found
}

test "no invisible character makes a word, or changes one, wherever it's put" {
  phrase = "Nom, 'zig-zag' - wug!"
  for hidden in characters_where(unicode.is_default_ignorable) {
    expect read_phrase("{hidden}") fails Problem.no_words
    for at in 0..=phrase.size {
      expect read_phrase("{phrase[..at]}{hidden}{phrase[at..]}") == ["nom", "zig-zag", "wug"]
    }
  }
}

test "an invisible character is kept where it shapes an emoji or a joined-up letter" {
  word = each("❤\u{fe0f}", "1\u{fe0f}\u{20e3}", "🐕\u{200d}🦺", "می\u{200c}رود")
  expect read_phrase("{word}!") == [word]
}
