// What's going on in the house, and all that the person can do there.
import ./acting { Beat, Pose }
import ./celebration
import ./household
import ./narration
import ./other_tabs { Overtaken }
import ./prompt { Prompt, next_question, word_by_word }
import ./rules/correcting { helpful_example }
import ./rules/diary { Entry, Occasion, has_heard }
import ./rules/errands
import ./rules/family { Family }
import ./rules/house { Scene, Thing }
import ./rules/note { Note }
import ./scrolling
import ./wording { quoted, score_text }

pub var caption: Text = ""
pub var prompt = Prompt.nothing

// The prompt that's showing, or that will be once the pet has stopped moving.
var intent = Prompt.nothing

// This stays true while a wrong gift is being refused.
pub live is_wishing = @intent is :wishing(_)

// How far the pet has got in acting out its beats.
var acted = Pose {}

pub live pose = if cheer_in_passing.running and celebration.current is some(it) {
  acting.cheering(@acted, it.word)
} else {
  @acted
}

// Every page test checks these each time that the page settles. The pet that's out has heard each
// word that it's saying or is about to, and a question or a wish never outlives what it rests on.
tested claim (@pose.says + @prompt.words()).all(word => has_heard(household.occasions, word))

tested claim if @prompt is :question(word, asked) {
  household.entries.any(
    entry => entry.word == word and entry.tied.has(asked.if_yes) and entry.tied.has(asked.if_no)
  )
}

tested claim if @prompt is :wishing(wish) { wish.words.all(entry => household.entries.has(entry)) }

tested claim if @intent is :putting_right(_, word, note) {
  household.note_on(word) == note
    and household.entries.any(entry => entry.word == word and not note.is_understood(entry.guess()))
}

// Plays the beats, and then waits on `next`. Whatever the person does meanwhile cuts this short.
// There's no prompt until the end, so that a double click can't answer a question that's unseen.
action perform(caption: Text, beats: List<Beat>, next: Prompt) {
  restart if running

  @caption = caption
  @prompt = :nothing
  @intent = next
  for beat in beats + acting.lead_in(next) {
    @acted = beat.pose
    if beat.caption is some(line) { @caption = line }
    await sleep(beat.lasts)
  }

  @acted = acting.waiting_pose(next)
  @prompt = next
}

// Drops whatever the pet was doing or asking, which may no longer make sense.
fn start_afresh(caption: Text, cheer: List<Beat> = []) {
  claim perform called
  claim before perform(_, beats, next) {
    beats == cheer and last next_question returned asked and asked == next
  }

  perform(caption, cheer, next_question(household.entries, []))
}

// Another tab may have changed anything, even which pet is out. This also runs after any press that
// such a change has overtaken. So where a press below catches `Overtaken`, it settles only what
// happens if that tab changed nothing but notes.
task greet {
  restart on other_tabs.pet_changes

  say_hello()
}

fn say_hello() {
  start_afresh(narration.greeting(household.name, household.entries.size))
}

// Ends an overtaken lesson, Forget, hatching or visit. It didn't count, but the person has turned
// away from the pet's question, fetch or wish, so that's dropped all the same.
fn move_on_anyway() { say_hello() }

// This alone decides whether the pet cheers a press, once that has changed the family from
// `before`. It cheers a word that it has just understood, or else an answer that pleases it.
// `last_answer` is the press's answer, if it was one that has no follow-up.
fn earned_cheer(phrase: [Text], before: Family, last_answer: Occasion? = none) -> List<Beat> {
  if celebration.consider(phrase, before) is some(word) { return acting.cheer([word]) }
  if last_answer is some(given) and is_pleased_by(given) { return acting.cheer(phrase) }
  []
}

// A pet may be sure of a guess that has just outvoted the answer, which is nothing to cheer.
fn is_pleased_by(given: Occasion) -> Bool {
  is_yes = given.telling == :yes
  household.known(given.words)
    .all(entry => entry.is_sure() and entry.guess().fits(given.scene) == is_yes)
}

// Writes an occasion in the diary, and returns a sentence on what the pet made of it.
fn tell(occasion: Occasion) -> Text {
  before = copy household.entries
  household.hear(occasion)
  narration.progress(household.name, occasion.words, before, household.entries)
}

pub fn give_lesson(scene: Scene, words: List<Text>) {
  before = copy household.saved
  lesson = Occasion { teacher: :you, telling: :said, scene, words }
  progress = tell(lesson) catch Overtaken(_) { return move_on_anyway() }
  beats = acting.lesson(scene, words) + earned_cheer(words, before)
  perform(progress, beats, next_question(household.entries, words))
}

pub fn send_fetching(words: List<Text>) {
  entries = household.known(words)
  understood = entries.map(entry => entry.word)
  listening = acting.listen(words, not entries.is_empty())
  if errands.fetch(entries, luck()) is some(scene) {
    unknown = words.filter(word => not understood.has(word))
    perform(narration.setting_off(household.name, unknown), listening, :fetched(scene, understood))
  } else {
    perform(narration.baffled(household.name, words), listening, :nothing)
  }
}

fn luck() -> u32 { u32(Random.below(1 << 32)) }

// This scrolls, as putting right and hatching do, since on a phone the house is off the screen.
pub fn invite_question(word: Text) {
  next = next_question(household.entries, [word])
  perform("{household.name} looks for a good example.", [], next)
  scrolling.show(:house)
}

pub fn put_right(word: Text, note: Note) {
  example = next_example(word, note) else panic("only a note that has an example is gone through")
  news = "{household.name} looks for an example that will help."
  perform(with_score(news, word, note), [], example)
  focus_conversation()
  scrolling.show(:house)
}

// This waits for the word's page to close, since that hands the focus back to the dictionary.
// Focusing scrolls too, so call it before `scrolling.show`.
action focus_conversation() {
  restart if running

  await next_draw()
  Window.focus("conversation")
}

// It's none once the word is understood.
fn next_example(word: Text, note: Note) -> Prompt? {
  :putting_right(try helpful_example(noted_entry(word), note), word, note)
}

fn with_score(news: Text, word: Text, note: Note) -> Text {
  "{news} {score_text(note, noted_entry(word).guess())}."
}

fn noted_entry(word: Text) -> Entry {
  household.entry_for(word) else panic("the pet that's out knows this word")
}

// Returns false if it's overtaken, so that the form can keep its ticks for another try.
pub fn set_note(word: Text, note: Note?) -> Bool {
  // A pet can't read notes, so even one that's celebrated or overtaken leaves its question, fetch
  // or wish alone.
  claim never uses perform

  before = copy household.saved
  household.set_note(word, note) catch Overtaken(_) { return false }
  if not earned_cheer([word], before).is_empty() { cheer_in_passing() }
  true
}

// While this runs, `pose` shows a cheer on top of whatever is being acted out.
action cheer_in_passing() {
  restart if running

  await sleep(acting.cheer_time)
}

// This is all that a change of note can interrupt, whichever tab it comes from.
task leave_outdated_note {
  run while @intent is :putting_right(_, word, note) and household.note_on(word) != note

  start_afresh("That note has changed or gone, so we've stopped going through it.")
}

pub fn answer(is_yes: Bool) {
  match copy @prompt {
    :nothing | :wishing(_) => {}
    :question(word, asked) => take_answer(asked.scene, [word], is_yes)
    :fetched(scene, words) if is_yes or words.size == 1 => take_answer(scene, words, is_yes)
    :fetched(scene, words) => {
      next = word_by_word(scene, words) else :nothing
      perform("{household.name} wonders which word it got wrong.", [], next)
    }
    :which_word(scene, word, _) | :putting_right(scene, word, _) =>
      take_answer(scene, [word], is_yes)
  }
}

fn take_answer(scene: Scene, words: List<Text>, is_yes: Bool) {
  (asked, before) = (copy @prompt, copy household.saved)
  given = Occasion { teacher: :you, telling: if is_yes { :yes } else { :no }, scene, words }

  // If the answer is overtaken, the question stands, so that it can be answered again.
  var news = tell(given) catch Overtaken(_) { return }
  if asked is :putting_right(_, word, note) { news = with_score(news, word, note) }

  if follow_up(asked) is some(next) {
    perform(news, earned_cheer(words, before), next)
  } else {
    cheer = earned_cheer(words, before, last_answer: given)
    perform(news, cheer, next_question(household.entries, words))
  }
}

// What's left to ask, if the pet is part of the way through a phrase or a note.
fn follow_up(answered: Prompt) -> Prompt? {
  match answered {
    :which_word(scene, _, later) => word_by_word(scene, later)
    :putting_right(_, word, note) => next_example(word, note)
    else => none
  }
}

pub fn ask_what_it_wants() {
  match errands.wish(household.occasions, luck()) {
    some(wish) => perform("{household.name} has a think.", [], :wishing(wish))
    none =>
      perform("{household.name} wants all sorts of things, but hasn't the words yet.", [], :nothing)
  }
}

// A pet that's left alone speaks up by itself.
task grow_restless {
  run while @prompt is :nothing and not perform.running

  await sleep(30s)
  if errands.wish(household.occasions, luck()) is some(wish) {
    perform(@caption, [], :wishing(wish))
  }
}

pub fn offer(thing: Thing) {
  :wishing(wish) = copy @prompt else return
  reaction = narration.reaction_text(household.name, wish, thing)
  match wish.react(thing) {
    :refused(word) => perform(reaction, acting.refuse(word), :wishing(wish))
    :just_right | :near_enough =>
      perform(reaction, acting.enjoy(Scene { ..wish.scene, thing }, wish.phrase()), :nothing)
  }
}

pub fn dismiss() {
  perform("{household.name} doesn't mind. It can wait.", [], :nothing)
}

pub fn forget(occasion: Int) {
  claim start_afresh called

  before = copy household.saved
  household.forget(occasion) catch Overtaken(_) { return move_on_anyway() }
  cheer = earned_cheer(before.pet().diary[occasion].words, before)
  start_afresh("{household.name} has forgotten all about that.", cheer)
}

pub type RenameOutcome = renamed | spelling_taken | overtaken

// Unless the word is renamed, the pet carries on, and the form keeps its text for another try.
pub fn rename(from: Text, to: Text) -> RenameOutcome {
  claim if result == :renamed { start_afresh(cheer: []) called }

  is_renamed = household.rename(from, to) catch Overtaken(_) { return :overtaken }
  if not is_renamed { return :spelling_taken }
  start_afresh("It's {quoted([to])} from now on. That's all the same to {household.name}.")
  :renamed
}

pub fn hatch() {
  claim perform called

  parent = household.visiting
  household.hatch() catch Overtaken(_) { return move_on_anyway() }
  beats = acting.hatching(parent, household.visiting, household.occasions)
  perform("The egg is wobbling…", beats, :nothing)
  scrolling.show(:house)
}

pub fn visit(pet: Size) {
  claim start_afresh(cheer: []) called

  household.visit(pet) catch Overtaken(_) { return move_on_anyway() }
  say_hello()
}

pub fn start_over() {
  claim start_afresh(cheer: []) called

  household.start_over()
  say_hello()
}
