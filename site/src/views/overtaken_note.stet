// Says why a press did nothing. A word's page draws this too, since it covers the rest.
import ../household

pub view OvertakenNote() {
  if household.was_overtaken {
    <p class="alert warning" role="alert">
      "Another tab has just changed the family, so that didn't count. Try it again."
    </p>
  }
}
