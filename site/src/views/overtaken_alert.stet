// Says why a press did nothing. A word's page draws this too, since it covers the rest.
import ../other_tabs

pub view OvertakenAlert(id: HtmlName) {
  task come_into_view {
    run while other_tabs.overtaken_presses > 0
    restart on other_tabs.overtaken_presses

    Window.scroll_into_view(id)
  }

  if other_tabs.overtaken_presses > 0 {
    <p id={id} class="alert warning" role="alert">
      "Another tab has just changed the family, so that didn't count. Try it again."
    </p>
  }
}
