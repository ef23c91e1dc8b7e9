// What's going on in the house, and all that the person can do there.
import ./acting { Beat, Pose }
import ./household
import ./narration
import ./prompt { Prompt, next_question }
import ./rules/diary { Occasion, Telling }
import ./rules/house { Scene }

pub var pose = Pose {}
pub var caption: Text = ""
pub var prompt = Prompt.nothing

// Plays the beats, and then waits on `next`. Whatever the person does meanwhile cuts this short.
// There's no prompt until the end, so that a double click can't answer a question that's unseen.
action perform(caption: Text, beats: List<Beat>, next: Prompt) {
  restart if running

  @caption = caption
  @prompt = :nothing
  for beat in beats + acting.lead_in(next) {
    @pose = beat.pose
    await sleep(beat.lasts)
  }

  @pose = acting.waiting_pose(next)
  @prompt = next
}

// Another tab may have changed anything, even which pet is out.
task greet {
  restart on household.outside_changes

  perform(
    narration.greeting(household.name, household.entries.size),
    [],
    next_question(household.entries, []),
  )
}

// Writes an occasion in the diary, and returns a sentence on what the pet made of it.
fn tell(telling: Telling, scene: Scene, words: List<Text>) -> Text {
  before = copy household.entries
  household.hear(Occasion { teacher: :you, telling, scene, words })
  narration.progress(household.name, words, before, household.entries)
}

pub fn give_lesson(scene: Scene, words: List<Text>) {
  progress = tell(:said, scene, words)
  perform(progress, acting.lesson(scene, words), next_question(household.entries, words))
}

pub fn answer(is_yes: Bool) {
  match copy @prompt {
    :question(word, asked) => answer_about(asked.scene, [word], is_yes)
    :nothing => {}
  }
}

fn answer_about(scene: Scene, words: List<Text>, is_yes: Bool) {
  progress = tell(if is_yes { :yes } else { :no }, scene, words)
  is_settled = household.entries.all(entry => entry.is_sure() or not words.has(entry.word))
  beats: List<Beat> = if is_settled { acting.cheer(words) } else { [] }
  perform(progress, beats, next_question(household.entries, words))
}

pub fn dismiss() {
  perform("{household.name} doesn't mind. It can wait.", [], :nothing)
}
