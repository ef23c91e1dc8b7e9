// The pets, and the egg that adds to them.
import widgets/dialog
import ../art/creature { Egg, Portrait }
import ../household
import ../play
import ../rules/diary
import ../rules/family { Pet, pet_name }
import ../rules/note
import ./family_words { FamilyWords }

pub view FamilyAlbum() {
  <div class="album">
    <ul class="pets">
      for number, pet in household.pets key number {
        <li><PetButton number={number} pet={pet}/></li>
      }
    </ul>
    <Nest/>
    if household.pets.size > 1 { <FamilyWords/> }
    <button class="ghost small" on.click={ask_to_start_over()}>"Start over"</button>
  </div>
}

view PetButton(number: Size, pet: Pet) {
  live word_count = diary.vocabulary(pet.diary).size
  live grasp = note.grasp(pet.diary, household.notes)

  <button
    class="plain pet-button"
    aria-label="Play with {pet_name(number)}"
    aria-pressed={number == household.visiting}
    on.click={play.visit(number)}
  >
    <Portrait number={number}/>
    <b>{pet_name(number)}</b>
    <small>
      if pet.parent is some(parent) { "{pet_name(parent)}'s baby" } else { "The first" }
    </small>
    <small>{@word_count.with_noun("word", "words")}</small>
    if @grasp.noted > 0 {
      <small>"Understands {@grasp.understood} of {@grasp.noted}"</small>
    }
  </button>
}

view Nest() {
  <div class="nest">
    <svg viewBox="-36 -72 72 78" aria-hidden="true"><Egg/></svg>
    <p>
      if household.entries.is_empty() {
        "{household.name} wants to know at least one word before starting a family."
      } else {
        "{household.name} will teach a baby every word, exactly as {household.name} understands it."
      }
    </p>
    <button
      class="primary"
      disabled={household.entries.is_empty() or play.pose.parent is not none}
      on.click={play.hatch()}
    >
      "Hatch an egg"
    </button>
  </div>
}

action ask_to_start_over() {
  skip if running

  detail = "Every pet and every word will be gone for good."
  if await dialog.confirm("Start over?", detail, accept: "Say goodbye", is_destructive: true) {
    play.start_over()
  }
}
