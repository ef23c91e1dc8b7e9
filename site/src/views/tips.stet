// A first game, step by step, for someone who has just arrived.
import ../household

pub view Tips() {
  <section class="tips">
    <h2>"Try a word for dinner"</h2>
    <ol>
      <li>"Make one up, such as " <i>"nom"</i> ", and press " <b>"Feed"</b> "."</li>
      <li>
        "Pick the bowl of fish, and " <b>"Feed"</b> " again. {household.name}'s questions can wait."
      </li>
      <li>"Press " <b>"Fetch it"</b> ", and see what turns up for dinner."</li>
      <li>
        "Open the word in the dictionary, and save a note of what you meant, to see its score."
      </li>
      <li>
        "Put {household.name} right, or go to "
        <b>"Family"</b>
        " and let the mistake be handed down."
      </li>
    </ol>
    <p>
      "Words can be about shapes, colors, sizes, spots, rooms, food, eating or playing. "
      "Say two at once, and {household.name} has to work out which is which."
    </p>
  </section>
}
