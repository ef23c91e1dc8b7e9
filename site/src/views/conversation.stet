// The strip under the house, which says what's going on, and takes the person's answers.
import ../art/creature { Portrait }
import ../art/things { Picture }
import ../household
import ../play
import ../rules/errands { Wish }
import ../rules/house { Scene, Thing }
import ../wording { doing_text, meaning_text, quoted }
import ./score { Score }

pub view Conversation(picked: Thing) {
  <div class="conversation" id="conversation" role="status" tabindex="-1">
    match play.prompt {
      :nothing => {
        <Portrait number={household.visiting}/>
        <p class="caption">{play.caption}</p>
      }
      :question(word, asked) => <IsThis word={word} scene={asked.scene}>
        "It's torn between "
        <em>{meaning_text(asked.if_yes)}</em>
        " and "
        <em>{meaning_text(asked.if_no)}</em> "."
      </IsThis>
      :which_word(scene, word, _) => <IsThis word={word} scene={scene}>
        "It's trying your words one at a time."
      </IsThis>
      :putting_right(scene, word, _) => <IsThis word={word} scene={scene}>
        "We're going through your note. "
        if household.entry_for(word) is some(entry) {
          <Score word={word} guess={entry.guess()}/>
        }
      </IsThis>
      :fetched(scene, words) => <Fetched scene={scene} words={words}/>
      :wishing(wish) => <Wishing wish={wish} picked={picked}/>
    }
  </div>
}

view IsThis(word: Text, scene: Scene, children: view()) {
  <Picture scene={scene}/>
  <div class="prompt">
    <p class="question">
      "{household.name} {doing_text(scene)}. Is this " <b>{quoted([word])}</b> "?"
    </p>
    <p class="hint">children()</p>
  </div>
  <YesOrNo/>
}

view Fetched(scene: Scene, words: List<Text>) {
  live entries = household.known(words)
  live fits_all = @entries.all(entry => entry.guess().fits(scene))

  <Picture scene={scene}/>
  <div class="prompt">
    <p class="question">
      "{household.name} proudly {doing_text(scene)}. Is this " <b>{quoted(words)}</b> "?"
    </p>
    <p class="hint">
      if @fits_all { "It went looking for " } else { "It's the nearest it could get to " }
      <em>{@entries.map(entry => meaning_text(entry.guess())).join(" + ")}</em> "."
    </p>
  </div>
  <YesOrNo/>
}

view Wishing(wish: Wish, picked: Thing) {
  live mood = if wish.scene.deed == :feed { "is hungry" } else { "wants to play" }

  <Portrait number={household.visiting}/>
  <div class="prompt">
    <p class="question">
      "{household.name} {@mood}, and asks for " <b>{quoted(wish.phrase())}</b> "."
    </p>
    <p class="hint">"Pick the thing that you think it means."</p>
  </div>
  <div class="answers">
    <button class="yes give" on.click={play.offer(picked)}>"Give the {picked.label}"</button>
    <button class="ghost" on.click={play.dismiss()}>"Later"</button>
  </div>
}

view YesOrNo() {
  <div class="answers">
    <button class="yes" on.click={play.answer(true)}>"Yes"</button>
    <button class="no" on.click={play.answer(false)}>"No"</button>
    <button class="ghost" on.click={play.dismiss()}>"Later"</button>
  </div>
}
