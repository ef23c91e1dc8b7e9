// The messages about saving. Each takes up room of its own, so that it covers no button. A word's
// page draws them too, since it covers the rest.
import ../other_tabs
import ../saving
import ../scrolling { Sight }

// Says why a press did nothing.
pub view OvertakenAlert(sight: Sight) {
  <Alert sight={sight} presses={other_tabs.overtaken_presses} look="warning">
    "Another tab has just changed the family, so that didn't count. Try it again."
  </Alert>
}

// Says that a reload would lose something.
pub view UnsavedAlert(sight: Sight) {
  <Alert sight={sight} presses={saving.unsaved_presses} look="danger unsaved">
    "Your changes couldn't be saved. Keep this tab open, make room on the device, and teach one more lesson. If this stays, write them down and reload."
  </Alert>
}

// It shows while it's about any presses, and comes into view again for each new one.
view Alert(sight: Sight, presses: Int, look: Literal, children: view()) {
  task come_into_view {
    run while presses > 0
    restart on presses

    scrolling.show(sight)
  }

  if presses > 0 {
    <p id={sight.id} class="alert {look}" role="alert">children()</p>
  }
}
