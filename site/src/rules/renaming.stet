// Renaming words, and the proof that it changes nothing that a pet learns.
import ./diary {
  Entry, Occasion, clues_in, dictionary, firsts, has_heard, look_up, spoken_words, vocabulary,
}

// Gives the new spelling of some words. The others stay as they are.
pub type Renaming = Map<Text, Text>

pub fn respell(word: Text, renaming: Renaming) -> Text { renaming.get(word) else word }

pub fn renamed(diary: [Occasion], renaming: Renaming) -> List<Occasion> {
  diary.map(occasion => Occasion {
    ..occasion,
    words: occasion.words.map(word => respell(word, renaming)),
  })
}

// A renaming is consistent if it never turns two of these words into one.
pub spec fn is_consistent(renaming: Renaming, words: [Text]) -> Bool {
  every a in words {
    every b in words {
      if respell(a, renaming) == respell(b, renaming) { a == b }
    }
  }
}

// `words` is any list that has all of the diary's words in it.
pub spec fn covers(words: [Text], diary: [Occasion]) -> Bool {
  every occasion in diary {
    every word in occasion.words { words.has(word) }
  }
}

// The renamed word has the same clues, the same guess and the same doubts.
pub proof fn renaming_keeps_each_entry(
  diary: [Occasion],
  renaming: Renaming,
  words: [Text],
  word: Text,
) {
  require covers(words, diary) and is_consistent(renaming, words) and words.has(word)

  spec before = look_up(diary, word)
  spec after = look_up(renamed(diary, renaming), respell(word, renaming))
  claim after?.clues == before?.clues and after?.tied == before?.tied

  same_clues(diary, renaming, words, word)
}

// The dictionary has the same words, in the same order.
pub proof fn renaming_keeps_the_vocabulary(diary: [Occasion], renaming: Renaming, words: [Text]) {
  require covers(words, diary) and is_consistent(renaming, words)

  claim vocabulary(renamed(diary, renaming))
    == vocabulary(diary).map(word => respell(word, renaming))

  same_words_spoken(diary, renaming)
  same_firsts(spoken_words(diary), renaming, words)
}

// The two dictionaries differ in nothing but spelling.
pub spec fn is_translation(
  after: [Entry],
  before: [Entry],
  spelling: pure fn(Text) -> Text,
) -> Bool {
  after.size == before.size and every at in 0..before.size {
    after[at].word == spelling(before[at].word)
      and after[at].clues == before[at].clues
      and after[at].tied == before[at].tied
  }
}

pub proof fn renaming_keeps_the_dictionary(diary: [Occasion], renaming: Renaming, words: [Text]) {
  require covers(words, diary) and is_consistent(renaming, words)

  claim is_translation(
    dictionary(renamed(diary, renaming)),
    dictionary(diary),
    word => respell(word, renaming),
  )

  renaming_keeps_the_vocabulary(diary, renaming, words)
  spec before = dictionary(diary)
  spec after = dictionary(renamed(diary, renaming))
  prove after.size == before.size
  prove every at in 0..before.size {
    after[at].word == respell(before[at].word, renaming)
      and after[at].clues == before[at].clues
      and after[at].tied == before[at].tied
  } by {
    renaming_keeps_each_entry(diary, renaming, words, before[at].word)
  }
}

// The Rename button changes one word. These say what that means without calling `respell` or
// `renamed`, since the proofs above would still hold if those renamed nothing.
pub spec fn spelling_after(word: Text, from: Text, to: Text) -> Text {
  if word == from { to } else { word }
}

pub spec fn is_respelled(after: [Occasion], before: [Occasion], from: Text, to: Text) -> Bool {
  after.size == before.size and every at in 0..before.size {
    (after[at].teacher, after[at].telling, after[at].scene)
        == (before[at].teacher, before[at].telling, before[at].scene)
      and after[at].words == before[at].words.map(word => spelling_after(word, from, to))
  }
}

pub proof fn one_new_spelling(diary: [Occasion], renaming: Renaming, from: Text, to: Text) {
  require every word: Text { respell(word, renaming) == spelling_after(word, from, to) }
  require from == to or not diary.any(occasion => occasion.words.has(to))

  claim is_translation(
    dictionary(renamed(diary, renaming)),
    dictionary(diary),
    word => spelling_after(word, from, to),
  )

  renaming_keeps_the_dictionary(diary, renaming, diary.flat_map(occasion => occasion.words))
}

// Choosing words by anything but their spelling picks the same ones from both dictionaries.
pub proof fn filter_translation(
  after: [Entry],
  before: [Entry],
  spelling: pure fn(Text) -> Text,
  keep: pure fn(Entry) -> Bool,
) {
  require is_translation(after, before, spelling)
  require every at in 0..before.size { keep(after[at]) == keep(before[at]) }

  claim is_translation(after.filter(keep), before.filter(keep), spelling)

  if before.size > 0 {
    spec last = before.size - 1
    filter_translation(after[..last], before[..last], spelling, keep)
    prove after == after[..last] + [after[last]] and before == before[..last] + [before[last]]
  }
}

proof fn same_clues(diary: [Occasion], renaming: Renaming, words: [Text], word: Text) {
  require covers(words, diary) and is_consistent(renaming, words) and words.has(word)

  claim clues_in(renamed(diary, renaming), respell(word, renaming)) == clues_in(diary, word)

  if diary.size > 0 {
    spec earlier = diary[..diary.size - 1]
    same_clues(earlier, renaming, words, word)
    prove renamed(diary, renaming)[..diary.size - 1] == renamed(earlier, renaming)
  }
}

proof fn same_words_spoken(diary: [Occasion], renaming: Renaming) {
  claim spoken_words(renamed(diary, renaming))
    == spoken_words(diary).map(word => respell(word, renaming))

  if diary.size > 0 {
    spec earlier = diary[..diary.size - 1]
    same_words_spoken(earlier, renaming)
  }
}

proof fn same_firsts(spoken: [Text], renaming: Renaming, words: [Text]) {
  require is_consistent(renaming, words) and spoken.all(word => words.has(word))

  claim firsts(spoken.map(word => respell(word, renaming)))
    == firsts(spoken).map(word => respell(word, renaming))
  claim firsts(spoken).all(word => words.has(word))

  if spoken.size > 0 { same_firsts(spoken[..spoken.size - 1], renaming, words) }
}
