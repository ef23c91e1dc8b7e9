// The strip under the house, which says what's going on.
import ../art/creature { Portrait }
import ../household
import ../play

pub view Conversation() {
  <div class="conversation" role="status" tabindex="-1">
    <Portrait number={household.visiting}/>
    <p class="caption">{play.caption}</p>
  </div>
}
