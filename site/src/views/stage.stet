// The picture of the house, with the pet in it.
import ../acting { Pose }
import ../art/creature { Creature, Egg }
import ../art/rooms { Scenery, spot }
import ../art/things { Drawing }
import ../household
import ../play
import ../rules/house { Thing }
import ../scrolling { Sight }
import ./dictionary
import ./fanfare { Fanfare }

const rug = (480, 656)

pub view Stage(edit picked: Thing) {
  <div class="stage" id={Sight.house.id}>
    <Fanfare place={:house} is_in_front={not dictionary.is_page_open}/>
    <svg viewBox="0 0 {rooms.width} {rooms.height}" role="group" aria-label="The house">
      <Scenery/>
      for thing in Thing.all {
        <Pickable thing={thing} is_picked={thing == @picked} on.pick={@picked = thing}/>
      }
      if play.pose.parent is some(parent) { <Parent number={parent} pose={play.pose}/> }
      <Pet pose={play.pose}/>
    </svg>
    if not play.pose.hears.is_empty() {
      <Heard words={play.pose.hears} place={play.pose.beside.map(spot) else rug}/>
    }
    if not play.pose.says.is_empty() {
      <p class="bubble said" class.on-lawn={play.is_wishing} key={play.pose.bubble()}>
        <span>{play.pose.bubble()}</span>
      </p>
    }
  </div>
}

// The pet stands on the side of a thing that's nearer to its rug.
fn standing_place(beside: Thing?) -> (Int, Int) {
  (x, y) = spot(beside else return rug)
  (if x < rug.0 { x + 78 } else { x - 78 }, y)
}

view Pet(pose: Pose) {
  live place = standing_place(pose.beside)

  <g class="pet" class.baby={pose.parent is not none} style.translate="{@place.0}px {@place.1}px">
    if pose.is_egg {
      <Egg/>
    } else {
      <Creature
        number={household.visiting}
        antic={pose.antic}
        has_arms_up={pose.holding is not none and pose.antic != :eat}
      />
    }
    if pose.holding is some(thing) {
      <g class="held held-{pose.antic.name}" data-thing={thing.name}><Drawing thing={thing}/></g>
    }
  </g>
}

// The parent keeps just behind its baby.
view Parent(number: Size, pose: Pose) {
  live place = standing_place(pose.beside)
  live is_left = pose.beside is some(thing) and spot(thing).0 < rug.0

  <g
    class="pet parent"
    style.translate="{@place.0 + if @is_left { 95 } else { -95 }}px {@place.1}px"
  >
    <Creature number={number} antic={if pose.antic == :fly { :fly } else { :cheer }}/>
  </g>
}

// Bubbles are HTML, so that a long phrase wraps, and can still be read on a phone. Shifting one by
// the same share of its own width as of the stage's keeps it inside. It rises by no more than
// the room above it, which is measured in hundredths of the stage's width.
view Heard(words: Str, place: (Int, Int)) {
  live across = place.0 * 100 / rooms.width
  live down = (place.1 - 96) * 100 / rooms.height
  live headroom = @down * rooms.height / rooms.width

  <p
    class="bubble heard"
    style.left="{@across}%"
    style.top="{@down}%"
    style.translate="{-@across}% max(-100%, {-@headroom}cqi)"
  >
    <span class="tail" style.left="{@across.clamp(15, 85)}%"></span>
    {words}
  </p>
}

// These are left out of the tab order, since the list under the house does the same job by
// keyboard.
view Pickable(thing: Thing, is_picked: Bool, on.pick) {
  live place = spot(thing)
  live is_lit = dictionary.spotlight.map(
    meaning => meaning.examples().any(scene => scene.thing == thing)
  ) else true

  <g
    class="pickable"
    role="button"
    aria-label={thing.label}
    aria-pressed={is_picked}
    transform="translate({@place.0} {@place.1})"
    tabindex="-1"
    on.click={on.pick()}
    on.keydown.enter={on.pick()}
  >
    <circle class="halo" cy="-26" r="42"/>
    <g class="lift" class.faded={play.pose.holding == thing or not @is_lit}>
      <Drawing thing={thing}/>
    </g>
  </g>
}
