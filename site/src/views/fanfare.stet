// The stars and the banner. They keep to a space of their own, so that they cover no button.
import icons { Icon }
import ../celebration
import ../scrolling { Sight }

// Where each star ends up, in hundredths of that space, and its size in tenths of the text's.
const stars: List<(Int, Int, Int)> = [
  (4, 24, 15), (9, 55, 21), (3, 80, 11), (14, 14, 11), (16, 86, 13), (27, 10, 14), (38, 90, 11),
  (50, 9, 11), (62, 89, 14), (73, 11, 12), (84, 87, 11), (86, 15, 14), (97, 20, 11), (91, 48, 21),
  (96, 79, 15),
]

pub table Place | sight: Sight {
  house         | :fanfare
  page          | :fanfare_on_page
}

pub view Fanfare(place: Place, is_in_front: Bool = true) {
  // The latest celebration to begin anywhere else. If it moves here, it isn't news any more.
  var begun_elsewhere = celebration.count
  var last_shown: Text? = none
  live showing = if is_in_front { celebration.sentence } else { none }
  live is_news = celebration.count != @begun_elsewhere

  task follow_from_behind {
    run while not is_in_front
    restart on celebration.count

    @begun_elsewhere = celebration.count
  }

  task come_into_view {
    run while @showing is not none
    restart on celebration.count

    @last_shown = @showing
    if @is_news { scrolling.show(place.sight) }
  }

  // A screen reader only announces what's added to a status that's already there.
  <div id={place.sight.id} class="on-{place.name}" role="status">
    if @showing is some(sentence) {
      <div class="fanfare" class.news={@is_news} aria-hidden={not @is_news} key={celebration.count}>
        <Stars/>
        <p class="banner">{sentence}</p>
      </div>
    } else if place == :page and @last_shown is some(sentence) {
      // This keeps the space. If that closed up, a Forget could slide under the pointer.
      <div class="fanfare"><p class="spacer">{sentence}</p></div>
    }
  </div>
}

view Stars() {
  for at, (across, down, size) in stars key at {
    <span class="sparkle" style.left="{across}%" style.top="{down}%" style.font-size="{size * 10}%">
      <Icon name={icons.star}/>
    </span>
  }
}
