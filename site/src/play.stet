// What's going on in the house, and all that the person can do there.
import ./acting { Beat, Pose }
import ./celebration
import ./household { Overtaken }
import ./narration
import ./prompt { Prompt, next_question, word_by_word }
import ./rules/correcting { helpful_example }
import ./rules/diary { Occasion, Telling, has_heard, look_up }
import ./rules/errands
import ./rules/house { Scene, Thing }
import ./rules/note { Note }
import ./wording { quoted, score_text }

pub var caption: Text = ""
pub var prompt = Prompt.nothing

// The prompt that's showing, or that will be once the pet has stopped moving.
var intent = Prompt.nothing

// This stays true while a wrong gift is being refused.
pub live is_wishing = @intent is :wishing(_)

// How far the pet has got in acting out its beats.
var acted = Pose {}

pub live pose = if cheer_in_passing.running and celebration.current is some(it) {
  acting.cheering(@acted, it.word)
} else {
  @acted
}

// Every page test checks these each time that the page settles. The pet that's out has heard each
// word that it's saying or is about to, and a question or a wish never outlives what it rests on.
tested claim (@pose.says + @prompt.words()).all(word => has_heard(household.occasions, word))

tested claim if @prompt is :question(word, asked) {
  household.entries.any(
    entry => entry.word == word and entry.tied.has(asked.if_yes) and entry.tied.has(asked.if_no)
  )
}

tested claim if @prompt is :wishing(wish) { wish.words.all(entry => household.entries.has(entry)) }

tested claim if @intent is :putting_right(_, word, note) {
  household.note_on(word) == note
    and household.entries.any(entry => entry.word == word and not note.is_understood(entry.guess()))
}

// Plays the beats, and then waits on `next`. Whatever the person does meanwhile cuts this short.
// There's no prompt until the end, so that a double click can't answer a question that's unseen.
action perform(caption: Text, beats: List<Beat>, next: Prompt) {
  restart if running

  @caption = caption
  @prompt = :nothing
  @intent = next
  for beat in beats + acting.lead_in(next) {
    @acted = beat.pose
    if beat.caption is some(line) { @caption = line }
    await sleep(beat.lasts)
  }

  @acted = acting.waiting_pose(next)
  @prompt = next
}

// Drops whatever the pet was doing or asking, which may no longer make sense.
fn start_afresh(caption: Text) {
  claim perform called
  claim before perform(_, beats, next) {
    beats.is_empty() and last next_question returned asked and asked == next
  }

  perform(caption, [], next_question(household.entries, []))
}

// Another tab may have changed anything, even which pet is out.
task greet {
  restart on household.outside_pet_changes

  say_hello()
}

fn say_hello() {
  start_afresh(narration.greeting(household.name, household.entries.size))
}

// Writes an occasion in the diary. Returns a sentence on what the pet made of it, and the pet's
// cheer if that has got a word understood.
fn tell(telling: Telling, scene: Scene, words: List<Text>) -> (Text, List<Beat>) {
  (family, entries) = (copy household.saved, copy household.entries)
  household.hear(Occasion { teacher: :you, telling, scene, words })
  progress = narration.progress(household.name, words, entries, household.entries)
  word = celebration.consider(words, family) else return (progress, [])
  (progress, acting.cheer([word]))
}

pub fn give_lesson(scene: Scene, words: List<Text>) {
  (progress, cheer) = tell(:said, scene, words) catch Overtaken(_) { return say_hello() }
  perform(progress, acting.lesson(scene, words) + cheer, next_question(household.entries, words))
}

pub fn send_fetching(words: List<Text>) {
  entries = household.known(words)
  understood = entries.map(entry => entry.word)
  listening = acting.listen(words, not entries.is_empty())
  if errands.fetch(entries, luck()) is some(scene) {
    unknown = words.filter(word => not understood.has(word))
    perform(narration.setting_off(household.name, unknown), listening, :fetched(scene, understood))
  } else {
    perform(narration.baffled(household.name, words), listening, :nothing)
  }
}

fn luck() -> u32 { u32(Random.below(1 << 32)) }

// On a phone the house is off the top of the screen, and a dialog that's closing would pull the
// page back to the dictionary.
action show_house(moves_focus: Bool = false) {
  restart if running

  await next_draw()
  if moves_focus { Window.focus("conversation") }
  Window.scroll_into_view("house")
}

pub fn invite_question(word: Text) {
  next = next_question(household.entries, [word])
  perform("{household.name} looks for a good example.", [], next)
  show_house()
}

pub fn put_right(word: Text, note: Note) {
  go_through_note(word, note, "{household.name} looks for an example that will help.")
  show_house(moves_focus: true)
}

// Brings the next example, or cheers if there's no need for one.
fn go_through_note(word: Text, note: Note, news: Text) {
  entry = look_up(household.occasions, word) else panic("the pet that's out knows this word")
  report = "{news} {score_text(note, entry.guess())}."
  if note.is_understood(entry.guess()) {
    return perform(report, acting.cheer([word]), next_question(household.entries, [word]))
  }

  scene = helpful_example(entry, note) else panic("a note that's too subtle isn't gone through")
  perform(report, [], :putting_right(scene, word, note))
}

pub fn set_note(word: Text, note: Note?) {
  // A pet can't read notes, so even one that's celebrated leaves its question, fetch or wish alone.
  claim never uses perform

  family = copy household.saved
  household.set_note(word, note)
  if celebration.consider([word], family) is not none { cheer_in_passing() }
}

// While this runs, `pose` shows a cheer on top of whatever is being acted out.
action cheer_in_passing() {
  restart if running

  await sleep(acting.cheer_time)
}

// This is all that a change of note can interrupt, whichever tab it comes from.
task leave_outdated_note {
  run while @intent is :putting_right(_, word, note) and household.note_on(word) != note

  start_afresh("That note has changed or gone, so we've stopped going through it.")
}

pub fn answer(is_yes: Bool) {
  match copy @prompt {
    :nothing | :wishing(_) => {}
    :question(word, asked) => take_answer(asked.scene, [word], is_yes)
    :fetched(scene, words) if is_yes or words.size == 1 => take_answer(scene, words, is_yes)
    :fetched(scene, words) => {
      next = word_by_word(scene, words) else :nothing
      perform("{household.name} wonders which word it got wrong.", [], next)
    }
    :which_word(scene, word, later) =>
      take_answer(scene, [word], is_yes, word_by_word(scene, later))
    :putting_right(scene, word, note) => {
      (progress, _) = tell(if is_yes { :yes } else { :no }, scene, [word]) catch Overtaken(_) {
        return
      }

      go_through_note(word, note, progress)
    }
  }
}

fn take_answer(scene: Scene, words: List<Text>, is_yes: Bool, follow_up: Prompt? = none) {
  // If just a note has overtaken the answer, the question stands. Otherwise `greet` drops it.
  (progress, cheer) = tell(if is_yes { :yes } else { :no }, scene, words) catch Overtaken(_) {
    return
  }

  if follow_up is some(next) { return perform(progress, cheer, next) }

  // A pet may be sure of a guess that has just outvoted the answer, which is nothing to cheer.
  is_pleased =
    household.known(words).all(entry => entry.is_sure() and entry.guess().fits(scene) == is_yes)
  beats = if is_pleased and cheer.is_empty() { acting.cheer(words) } else { cheer }
  perform(progress, beats, next_question(household.entries, words))
}

pub fn ask_what_it_wants() {
  match errands.wish(household.occasions, luck()) {
    some(wish) => perform("{household.name} has a think.", [], :wishing(wish))
    none =>
      perform("{household.name} wants all sorts of things, but hasn't the words yet.", [], :nothing)
  }
}

// A pet that's left alone speaks up by itself.
task grow_restless {
  run while @prompt is :nothing and not perform.running

  await sleep(30s)
  if errands.wish(household.occasions, luck()) is some(wish) {
    perform(@caption, [], :wishing(wish))
  }
}

pub fn offer(thing: Thing) {
  :wishing(wish) = copy @prompt else return
  reaction = narration.reaction_text(household.name, wish, thing)
  match wish.react(thing) {
    :refused(word) => perform(reaction, acting.refuse(word), :wishing(wish))
    :just_right | :near_enough =>
      perform(reaction, acting.enjoy(Scene { ..wish.scene, thing }, wish.phrase()), :nothing)
  }
}

pub fn dismiss() {
  perform("{household.name} doesn't mind. It can wait.", [], :nothing)
}

pub fn forget(occasion: Int) {
  claim start_afresh called

  family = copy household.saved
  household.forget(occasion) catch Overtaken(_) { return say_hello() }
  start_afresh("{household.name} has forgotten all about that.")
  if celebration.consider(family.pet().diary[occasion].words, family) is some(word) {
    perform(@caption, acting.cheer([word]), @intent)
  }
}

// Returns false if the new spelling is already a word.
pub fn rename(from: Text, to: Text) -> Bool {
  claim if succeeds and result { start_afresh called }

  if not household.rename(from, to) { return false }
  start_afresh("It's {quoted([to])} from now on. That's all the same to {household.name}.")
  true
}

pub fn hatch() {
  claim perform called

  parent = household.visiting
  household.hatch() catch Overtaken(_) { return say_hello() }
  beats = acting.hatching(parent, household.visiting, household.occasions)
  perform("The egg is wobbling…", beats, :nothing)
  show_house()
}

pub fn visit(pet: Size) {
  claim start_afresh called

  household.visit(pet) catch Overtaken(_) { return say_hello() }
  say_hello()
}

pub fn start_over() {
  claim start_afresh called

  household.start_over()
  say_hello()
}
