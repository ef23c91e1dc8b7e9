// Says why a press did nothing. A word's page draws this too, since it covers the rest.
import ../household

pub view OvertakenNote(id: HtmlName) {
  task come_into_view {
    run while household.was_overtaken
    restart on household.times_overtaken

    Window.scroll_into_view(id)
  }

  if household.was_overtaken {
    <p id={id} class="alert warning" role="alert">
      "Another tab has just changed the family, so that didn't count. Try it again."
    </p>
  }
}
