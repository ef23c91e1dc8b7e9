// The picture of the house, with the pet in it.
import ../art/creature { Creature }
import ../art/rooms { Scenery, spot }
import ../art/things { Drawing }
import ../rules/house { Thing }

pub view Stage(edit picked: Thing) {
  <svg class="stage" viewBox="0 0 {rooms.width} {rooms.height}" role="group" aria-label="The house">
    <Scenery/>
    for thing in Thing.all {
      <Pickable thing={thing} is_picked={thing == @picked} on.pick={@picked = thing}/>
    }
    <g transform="translate(480 656)"><Creature number={0}/></g>
  </svg>
}

// These are left out of the tab order, since the list under the house does the same job by
// keyboard.
view Pickable(thing: Thing, is_picked: Bool, on.pick) {
  live place = spot(thing)

  <g
    class="pickable"
    role="button"
    aria-label={thing.label}
    aria-pressed={is_picked}
    transform="translate({@place.0} {@place.1})"
    on.click={on.pick()}
  >
    <circle class="halo" cy="-26" r="42"/>
    <g class="lift"><Drawing thing={thing}/></g>
  </g>
}
