// Says that a reload would lose something. It takes up room of its own, so that it covers no
// button. A word's page draws this too, since it covers the rest.
import ../saving

pub view UnsavedWarning(id: HtmlName) {
  task come_into_view {
    run while saving.unsaved_presses > 0
    restart on saving.unsaved_presses

    // The press may bring something else into view, and this has to have the last word.
    await next_draw()
    Window.scroll_into_view(id)
  }

  if saving.unsaved_presses > 0 {
    <p id={id} class="alert danger unsaved" role="alert">
      "Your changes couldn't be saved. Keep this tab open, make room on the device, and teach one more lesson. If this stays, write them down and reload."
    </p>
  }
}
