// Turns what someone types into words.
import unicode

pub const max_words = 6
pub const max_letters = 16

pub type Problem = no_words | too_many_words | word_too_long

pub fn Problem.advice(self) -> Text {
  match self {
    :no_words => "Type a word first. Any made-up word will do."
    :too_many_words => "That's a lot for small ears. Try {max_words} words or fewer."
    :word_too_long => "That's a mouthful. Keep each word to {max_letters} letters."
  }
}

pub fn read_phrase(typed: Str) -> List<Text> {
  words = words_in(typed)
  if words.is_empty() { fail Problem.no_words }
  if words.size > max_words { fail Problem.too_many_words }
  if words.any(word => unicode.grapheme_count(word) > max_letters) { fail Problem.word_too_long }
  words
}

// A pet can't hear capitals or punctuation, so "Nom, nom!" is the same word twice.
fn words_in(typed: Str) -> List<Text> {
  plain = unicode.nfc(visible_part(unicode.lower(typed).replace("’", "'")))
  unicode.split_where(plain, is_gap)
    .map(part => Text(unicode.trim_where(part, is_silent_at_ends)))
    .filter(word => not word.is_empty())
}

// Gives one word a new spelling, however it was typed, and keeps the rest as it was typed.
pub fn respelled(typed: Str, from: Text, to: Text) -> Text {
  var edited = "", rest = typed
  while not rest.is_empty() {
    (part, after) = unicode.split_prefix_where(rest, letter => letter == '’' or not is_gap(letter))
    (gap, later) = unicode.split_prefix_where(after, letter => letter != '’' and is_gap(letter))
    edited.add(if words_in(part) == [from] { "{to}{gap}" } else { "{part}{gap}" })
    rest = later
  }

  // A few characters read differently beside others, such as an accent that follows a space. Then
  // the words are written out afresh, with a zero-width space to keep each one to itself.
  wanted = words_in(typed).map(word => if word == from { to } else { word })
  if words_in(edited) == wanted { edited } else { wanted.join(" \u{200b}") }
}

// An invisible character stays only where it may shape an emoji or a joined-up letter.
fn visible_part(lowered: Str) -> Text {
  var kept = ""
  for symbol in unicode.graphemes(lowered) {
    parts = unicode.split_where(symbol, unicode.is_default_ignorable)
    match parts[0].chars.list().first() {
      some(base) if is_gap(base) => kept.add(" ")
      some(base) if not is_joiner(base) and not unicode.is_lower(base) => kept.add(symbol)
      else => kept.add(parts.join(""))
    }
  }

  kept
}

fn is_gap(letter: Char) -> Bool {
  kind = unicode.category(letter).label
  not is_joiner(letter) and (kind.starts_with("P") or kind.starts_with("Z") or kind == "Cc")
}

fn is_joiner(letter: Char) -> Bool { letter is '\'' | '-' }

fn is_silent_at_ends(letter: Char) -> Bool {
  is_joiner(letter) or letter is '\u{200c}' | '\u{200d}'
}

expect read_phrase("  Nom, NOM!  ") == ["nom", "nom"]
expect read_phrase("'zig-zag' p’tang") == ["zig-zag", "p'tang"]
expect read_phrase("ÉCLAIR e\u{301}clair") == ["éclair", "éclair"]
expect read_phrase("ごはん。\u{3000}🍎") == ["ごはん", "🍎"]
expect read_phrase("?! - \u{200b}") fails Problem.no_words
expect read_phrase("a b c d e f").size == 6
expect read_phrase("a b c d e f g") fails Problem.too_many_words
expect read_phrase("é".repeat(16)).size == 1
expect read_phrase("a".repeat(17)) fails Problem.word_too_long

// A phone's "‼️" is a punctuation mark, and then an invisible request to draw it in color.
expect read_phrase("nom‼\u{fe0f}") == ["nom"]
expect read_phrase("no\u{ad}m \u{2068}nom\u{2069}") == ["nom", "nom"]
