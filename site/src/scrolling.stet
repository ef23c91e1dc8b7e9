// Settles what comes into view, when a press has several things to show.

// Those that are asked for are scrolled to in this order, each only as far as it takes. So if there
// isn't room for them all, the one that's lowest here wins.
pub table Sight     | id: HtmlName {
  overtaken         | "overtaken"
  overtaken_on_page | "overtaken-on-page"
  fanfare           | "fanfare-house"
  fanfare_on_page   | "fanfare-page"
  house             | "house"
  verdict           | "verdict"
  score             | "note-score"
  unsaved           | "unsaved"
  unsaved_on_page   | "unsaved-on-page"
}

var wanted: List<Sight> = []

pub action show(sight: Sight) {
  restart if running

  @wanted.push(sight)

  // By then the press and its views have all asked, and a dialog that's closing has finished
  // pulling the page back to the dictionary.
  await next_draw()
  for due in Sight.all {
    if @wanted.has(due) { Window.scroll_into_view(due.id) }
  }

  @wanted = []
}
