// What's going on in the house, and all that the person can do there.
import ./acting { Beat, Pose }
import ./household
import ./narration
import ./rules/diary { Occasion }
import ./rules/house { Scene }

pub var pose = Pose {}
pub var caption: Text = ""

// Whatever the person does next cuts this short, so they never have to wait for the pet.
action perform(caption: Text, beats: List<Beat>) {
  restart if running

  @caption = caption
  for beat in beats + [acting.flight(Pose {})] {
    @pose = beat.pose
    await sleep(beat.lasts)
  }

  @pose = Pose {}
}

// Another tab may have changed anything, even which pet is out.
task greet {
  restart on household.outside_changes

  perform(narration.greeting(household.name, household.entries.size), [])
}

pub fn teach(scene: Scene, words: List<Text>) {
  before = copy household.entries
  household.hear(Occasion { teacher: :you, telling: :said, scene, words })
  perform(
    narration.progress(household.name, words, before, household.entries),
    acting.lesson(scene, words),
  )
}
