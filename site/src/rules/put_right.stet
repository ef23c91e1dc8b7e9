// The proof that true answers put any pet right. The page never calls this, since it's the person
// who answers.
import ./correcting { helpful_example }
import ./diary { Occasion, Telling, has_heard, look_up }
import ./meaning { Meaning, meanings }
import ./note { Note }
import ./vote { clues_are_votes, is_backed, the_vote_decides, votes_against }

pub fn answer_truly(edit diary: List<Occasion>, word: Text, note: Note) {
  proved require has_heard(diary, word) and not note.is_too_subtle()
  claim terminates
  claim look_up(diary, word) is some(entry) and note.is_understood(entry.guess())

  loop {
    invariant has_heard(diary, word)
    decreases work_left(note.nearest(), diary, word)

    entry = look_up(diary, word) else return
    scene = helpful_example(entry, note) else return
    telling: Telling = if note.covers(scene) { :yes } else { :no }
    spec before = diary
    answer = Occasion { teacher: :you, telling, scene, words: [word] }
    proof the_vote_decides(diary, word)
    proof clues_are_votes(note.nearest(), entry.clues, diary, word)
    diary.push(answer)
    proof each_true_answer_helps(
      note.nearest(),
      entry.guess(),
      before,
      diary,
      diary[before.size],
      word,
    )
  }
}

// How many more votes it would take for `meant` to beat its rival.
spec fn lead(rival: Meaning, meant: Meaning, diary: [Occasion], word: Text) -> Int {
  max(0, votes_against(meant, diary, word) - votes_against(rival, diary, word) + 1)
}

spec fn work_left(meant: Meaning, diary: [Occasion], word: Text) -> Int {
  claim result >= 0

  meanings.sum(rival => lead(rival, meant, diary, word))
    + if is_backed(meant, diary, word) { 0 } else { 1 }
}

proof fn each_true_answer_helps(
  meant: Meaning,
  guess: Meaning,
  before: [Occasion],
  after: [Occasion],
  answer: Occasion,
  word: Text,
) {
  require after == before + [answer] and answer.words == [word] and meanings.has(guess)
  require (answer.telling != :no) == meant.fits(answer.scene)
  require if is_backed(meant, before, word) {
    guess.fits(answer.scene) != meant.fits(answer.scene) and lead(guess, meant, before, word) > 0
  } else {
    meant.fits(answer.scene)
  }

  claim work_left(meant, after, word) < work_left(meant, before, word)

  // A true answer counts against the meanings that would have answered otherwise, and no others.
  // So no lead grows, and either the guess's shrinks, or `meant` gets its first yes.
  prove every meaning: Meaning {
    votes_against(meaning, after, word)
      == votes_against(meaning, before, word)
        + if meaning.fits(answer.scene) == meant.fits(answer.scene) { 0 } else { 1 }
  }

  sum_le(
    meanings,
    rival => lead(rival, meant, after, word),
    rival => lead(rival, meant, before, word),
  )
  if is_backed(meant, before, word) {
    sum_falls(
      meanings,
      rival => lead(rival, meant, after, word),
      rival => lead(rival, meant, before, word),
      guess,
    )
  }
}

proof fn sum_falls(
  list: [Meaning],
  now: pure fn(Meaning) -> Int,
  was: pure fn(Meaning) -> Int,
  one: Meaning,
) {
  require every meaning in list { now(meaning) <= was(meaning) }
  require list.has(one) and now(one) < was(one)

  claim list.sum(now) < list.sum(was)

  spec earlier = list[..list.size - 1]
  if earlier.has(one) { sum_falls(earlier, now, was, one) }
}
