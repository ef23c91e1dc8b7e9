// What a pet makes of a word, put in terms of its diary alone. The claims in guess.stet and
// diary.stet count by the code's own helpers, so a slip in one of those would leave them true.
import ./diary { Occasion, clues_in, look_up }
import ./guess { Clue, has_grounds, is_unbeaten, misses }
import ./meaning { Meaning, meanings }

pub spec fn votes_against(meaning: Meaning, diary: [Occasion], word: Text) -> Int {
  diary.count(it => it.words.has(word) and meaning.fits(it.scene) == (it.telling == :no))
}

pub spec fn is_backed(meaning: Meaning, diary: [Occasion], word: Text) -> Bool {
  diary.any(it => it.words.has(word) and it.telling != :no and meaning.fits(it.scene))
}

pub spec fn wins(meaning: Meaning, diary: [Occasion], word: Text) -> Bool {
  is_backed(meaning, diary, word) and every other in meanings {
    if is_backed(other, diary, word) {
      votes_against(meaning, diary, word) <= votes_against(other, diary, word)
    }
  }
}

// Every occasion has one vote, whoever it came from and whenever it was.
pub proof fn the_vote_decides(diary: [Occasion], word: Text) {
  claim (look_up(diary, word) is not none)
    == diary.any(occasion => occasion.telling == :said and occasion.words.has(word))
  claim if look_up(diary, word) is some(entry) {
    entry.tied == meanings.filter(meaning => wins(meaning, diary, word))
      and entry.guess() == entry.tied[0]
  }

  if look_up(diary, word) is some(entry) {
    prove every meaning in meanings {
      misses(meaning, entry.clues) == votes_against(meaning, diary, word)
        and has_grounds(meaning, entry.clues) == is_backed(meaning, diary, word)
    } by {
      clues_are_votes(meaning, entry.clues, diary, word)
    }

    filter_same(
      meanings,
      meaning => has_grounds(meaning, entry.clues) and is_unbeaten(meaning, entry.clues),
      meaning => wins(meaning, diary, word),
    )
  }
}

pub proof fn clues_are_votes(meaning: Meaning, clues: [Clue], diary: [Occasion], word: Text) {
  require clues == clues_in(diary, word)

  claim misses(meaning, clues) == votes_against(meaning, diary, word)
  claim has_grounds(meaning, clues) == is_backed(meaning, diary, word)

  if diary.size > 0 {
    spec earlier = diary[..diary.size - 1]
    clues_are_votes(meaning, clues_in(earlier, word), earlier, word)
  }
}
