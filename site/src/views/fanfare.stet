// The stars and the banner. They keep to a space of their own, so that they cover no button.
import icons { Icon }
import ../celebration
import ../household
import ../narration

// Where each star ends up, in hundredths of that space, and its size in tenths of the text's.
const stars: List<(Int, Int, Int)> = [
  (4, 24, 15), (9, 55, 21), (3, 80, 11), (14, 14, 11), (16, 86, 13), (27, 10, 14), (38, 90, 11),
  (50, 9, 11), (62, 89, 14), (73, 11, 12), (84, 87, 11), (86, 15, 14), (97, 20, 11), (91, 48, 21),
  (96, 79, 15),
]

pub view Fanfare(id: HtmlName) {
  // On a phone, the top of the house may have been scrolled away.
  task come_into_view {
    run while celebration.current is not none
    restart on celebration.count

    Window.scroll_into_view(id)
  }

  // A screen reader only announces what's added to a status that's already there.
  <div id={id} role="status">
    if celebration.current is some(it) {
      <div class="fanfare" key={celebration.count}>
        for at, (across, down, size) in stars key at {
          <span
            class="star"
            style.left="{across}%"
            style.top="{down}%"
            style.font-size="{size * 10}%"
          >
            <Icon name={icons.star}/>
          </span>
        }
        <p class="banner">{narration.understanding(household.name, it.word, it.guess)}</p>
      </div>
    }
  </div>
}
