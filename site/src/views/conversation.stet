// The strip under the house, which says what's going on, and takes the person's answers.
import ../art/creature { Portrait }
import ../art/things { Picture }
import ../household
import ../play
import ../rules/guess { Question }
import ../wording { doing_text, meaning_text, quoted, scene_text }

pub view Conversation() {
  <div class="conversation" role="status" tabindex="-1">
    match play.prompt {
      :nothing => {
        <Portrait number={household.visiting}/>
        <p class="caption">{play.caption}</p>
      }
      :question(word, asked) => <Asking word={word} asked={asked}/>
    }
  </div>
}

view Asking(word: Text, asked: Question) {
  <Picture scene={asked.scene} label={scene_text(asked.scene)}/>
  <div class="prompt">
    <p class="question">
      "{household.name} {doing_text(asked.scene)}. Is this " <b>{quoted([word])}</b> "?"
    </p>
    <p class="hint">
      "It's torn between "
      <em>{meaning_text(asked.if_yes)}</em>
      " and "
      <em>{meaning_text(asked.if_no)}</em> "."
    </p>
  </div>
  <YesOrNo/>
}

view YesOrNo() {
  <div class="answers">
    <button class="yes" on.click={play.answer(true)}>"Yes"</button>
    <button class="no" on.click={play.answer(false)}>"No"</button>
    <button class="ghost" on.click={play.dismiss()}>"Later"</button>
  </div>
}
