// Taking an occasion out of a diary, and the proof that nothing else is lost with it.
import ./diary { Occasion, has_heard, look_up, spoken_words, vocabulary }
import ./meaning { Meaning, meanings }
import ./vote { is_backed, the_vote_decides, votes_against, wins }

// If that was the only time a word was said, the answers about it go too. They'd otherwise lie
// hidden, and skew the word if it were ever taught again.
pub fn without(diary: [Occasion], occasion: Int) -> List<Occasion> {
  spec others = all_but(diary, occasion)

  // All else that was said is kept, and so is every other occasion of a word that's still known.
  claim spoken_words(result) == spoken_words(others)
  claim every word: Text {
    history(result, word) == if spoken_words(others).has(word) { history(others, word) } else { [] }
  }

  var rest = diary.list()
  if 0 <= occasion < rest.size { rest.remove(occasion) }
  prove rest == others
  trimmed =
    rest.map(kept => Occasion { ..kept, words: kept.words.filter(word => has_heard(rest, word)) })
  proof trimming_keeps_what_was_heard(trimmed, rest)
  trimmed.filter(kept => not kept.words.is_empty())
}

// The words that the pet would no longer know if it forgot this occasion.
pub fn words_resting_on(diary: [Occasion], occasion: Int) -> List<Text> {
  claim every word: Text {
    result.has(word)
      == (spoken_words(diary).has(word) and not spoken_words(all_but(diary, occasion)).has(word))
  }

  rest = without(diary, occasion)
  prove every word: Text { has_heard(rest, word) == spoken_words(rest).has(word) }
  vocabulary(diary).filter(word => not has_heard(rest, word))
}

pub spec fn all_but(diary: [Occasion], occasion: Int) -> [Occasion] {
  if 0 <= occasion < diary.size { diary[..occasion] + diary[occasion + 1..] } else { diary }
}

// Each occasion of a word, in order, leaving out whatever else was said then.
pub spec fn history(diary: [Occasion], word: Text) -> [Occasion] {
  diary.filter(it => it.words.has(word)).map(it => Occasion { ..it, words: [] })
}

// A word that wasn't part of the forgotten occasion keeps its guess and its doubts.
pub proof fn forgetting_spares_other_words(diary: [Occasion], occasion: Int, word: Text) {
  require not (diary.get(occasion) is some(forgotten) and forgotten.words.has(word))

  claim look_up(without(diary, occasion), word)?.tied == look_up(diary, word)?.tied

  spec after = without(diary, occasion)
  spec others = all_but(diary, occasion)
  heard_in_history(others, word)
  if has_heard(diary, word) { history_decides(after, diary, word) }
}

proof fn heard_in_history(diary: [Occasion], word: Text) {
  claim spoken_words(diary).has(word) == diary.any(it => it.telling == :said and it.words.has(word))
  claim spoken_words(diary).has(word) == history(diary, word).any(it => it.telling == :said)
}

proof fn history_decides(one: [Occasion], another: [Occasion], word: Text) {
  require history(one, word) == history(another, word)

  claim look_up(one, word)?.tied == look_up(another, word)?.tied

  the_vote_decides(one, word)
  the_vote_decides(another, word)
  heard_in_history(one, word)
  heard_in_history(another, word)
  prove every meaning in meanings {
    votes_against(meaning, one, word) == votes_against(meaning, another, word)
      and is_backed(meaning, one, word) == is_backed(meaning, another, word)
  } by {
    votes_in_history(meaning, one, word)
    votes_in_history(meaning, another, word)
  }

  filter_same(
    meanings,
    meaning => wins(meaning, one, word),
    meaning => wins(meaning, another, word),
  )
}

proof fn votes_in_history(meaning: Meaning, diary: [Occasion], word: Text) {
  claim votes_against(meaning, diary, word)
    == history(diary, word).count(it => meaning.fits(it.scene) == (it.telling == :no))
  claim is_backed(meaning, diary, word)
    == history(diary, word).any(it => it.telling != :no and meaning.fits(it.scene))

  if diary.size > 0 { votes_in_history(meaning, diary[..diary.size - 1], word) }
}

proof fn trimming_keeps_what_was_heard(trimmed: [Occasion], diary: [Occasion]) {
  require trimmed.size == diary.size
  require every at in 0..diary.size {
    (trimmed[at].teacher, trimmed[at].telling, trimmed[at].scene)
        == (diary[at].teacher, diary[at].telling, diary[at].scene)
      and trimmed[at].words == diary[at].words.filter(word => has_heard(diary, word))
  }

  spec left = trimmed.filter(kept => not kept.words.is_empty())
  spec known = spoken_words(diary)
  claim spoken_words(left) == known
  claim every word: Text {
    history(left, word) == if known.has(word) { history(diary, word) } else { [] }
  } by {
    same_history(trimmed, diary, known, word)
  }

  prove every word: Text { has_heard(diary, word) == known.has(word) }
  prove every at in 0..diary.size { is_trimmed(trimmed[at], diary[at], known) } by {
    filter_same(diary[at].words, word => has_heard(diary, word), word => known.has(word))
  }

  same_speech(trimmed, diary, known)
}

spec fn is_trimmed(after: Occasion, before: Occasion, known: [Text]) -> Bool {
  (after.teacher, after.telling, after.scene) == (before.teacher, before.telling, before.scene)
    and after.words == before.words.filter(word => known.has(word))
}

proof fn same_speech(trimmed: [Occasion], diary: [Occasion], known: [Text]) {
  require trimmed.size == diary.size
  require every at in 0..diary.size { is_trimmed(trimmed[at], diary[at], known) }
  require every it in diary { it.telling != :said or it.words.all(word => known.has(word)) }

  claim spoken_words(trimmed.filter(kept => not kept.words.is_empty())) == spoken_words(diary)

  if diary.size > 0 {
    spec last = diary.size - 1
    same_speech(trimmed[..last], diary[..last], known)
  }
}

proof fn same_history(trimmed: [Occasion], diary: [Occasion], known: [Text], word: Text) {
  require trimmed.size == diary.size
  require every at in 0..diary.size { is_trimmed(trimmed[at], diary[at], known) }

  claim history(trimmed.filter(kept => not kept.words.is_empty()), word)
    == if known.has(word) { history(diary, word) } else { [] }

  if diary.size > 0 {
    spec last = diary.size - 1
    same_history(trimmed[..last], diary[..last], known, word)
    prove trimmed == trimmed[..last] + [trimmed[last]] and diary == diary[..last] + [diary[last]]
    prove trimmed[last].words.has(word) == (known.has(word) and diary[last].words.has(word))
  }
}
