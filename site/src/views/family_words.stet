// The family's words side by side, which shows where a misunderstanding has been handed down.
import ../art/creature { Portrait }
import ../household
import ../rules/dialects { Reading }
import ../rules/family { pet_name }
import ../wording { meaning_text }
import ./score { Score }

pub view FamilyWords() {
  live shared_words = dialects.compare(household.pets)

  <section aria-labelledby="who-means-what">
    <h2 id="who-means-what">"Who means what"</h2>
    <dl>
      for shared in @shared_words key shared.word {
        <div class="shared-word">
          <dt>{shared.word}</dt>
          for reading in shared.readings key reading.meaning {
            <Believers word={shared.word} reading={reading}/>
          }
        </div>
      }
    </dl>
  </section>
}

view Believers(word: Text, reading: Reading) {
  <dd>
    <span class="faces">
      for pet in reading.pets { <Portrait number={pet}/> }
    </span>
    <span>
      <span class="muted">"{reading.pets.map(pet_name).join(", ")}: "</span>
      {meaning_text(reading.meaning)}
    </span>
    <Score word={word} guess={reading.meaning}/>
  </dd>
}
