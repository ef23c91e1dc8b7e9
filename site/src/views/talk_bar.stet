// Where the person types a phrase, and chooses what to do while saying it.
import icons { Icon }
import ../play
import ../rules/house { Deed, Room, Scene, Thing }
import ../rules/phrase { read_phrase, respelled }

table Verb | label: Str | deed: Deed? {
  point    | "Point"    | :point
  feed     | "Feed"     | :feed
  play     | "Play"     | :play
  fetch    | "Fetch it" | none
}

var typed = ""

// The box keeps its phrase for the next lesson, which would otherwise teach the old spelling again.
pub fn respell(from: Text, to: Text) { @typed = respelled(@typed, from, to) }

pub view TalkBar(edit picked: Thing) {
  var problem: Text? = none

  // Enter does again whatever was done last.
  var last_verb = Verb.feed

  fn speak(verb: Verb) {
    @last_verb = verb
    words = read_phrase(@typed) catch mistake {
      @problem = mistake.advice()
      return Window.focus("phrase")
    }

    @problem = none
    match verb.deed {
      some(deed) => play.give_lesson(Scene { deed, thing: @picked }, words)
      none => play.send_fetching(words)
    }
  }

  fn clear() {
    @typed = ""
    Window.focus("phrase")
  }

  <form class="talk-bar" on.submit={speak(@last_verb)}>
    <div class="phrase">
      <input
        id="phrase"
        aria-label="Your words"
        placeholder="Make up a word…"
        autocomplete="off"
        autocapitalize="none"
        spellcheck="false"
        aria-invalid={@problem is not none}
        value={edit @typed}
        on.input={@problem = none}
      />
      if not @typed.is_empty() {
        <button type="button" class="ghost icon small" aria-label="Clear" on.click={clear()}>
          <Icon name={icons.x}/>
        </button>
      }
    </div>
    <ThingList picked={edit @picked}/>
    <div class="verbs">
      for verb in [Verb.point, :feed, :play] {
        <VerbButton verb={verb} is_last={verb == @last_verb} on.speak={speak(verb)}/>
      }
    </div>
    <div class="try-outs">
      if @problem is some(advice) {
        <p class="danger" role="alert">{advice}</p>
      } else {
        <p class="muted">"Then see what it understood:"</p>
      }
      <VerbButton verb={:fetch} is_last={@last_verb == :fetch} on.speak={speak(:fetch)}/>
      <button type="button" on.click={play.ask_what_it_wants()}>
        <Icon name={icons.message_circle_heart}/>"What do you want?"
      </button>
    </div>
  </form>
}

view VerbButton(verb: Verb, is_last: Bool, on.speak) {
  <button type="button" class.primary={is_last} on.click={on.speak()}>
    match verb {
      :point => <Icon name={icons.pointer}/>
      :feed => <Icon name={icons.utensils}/>
      :play => <Icon name={icons.star}/>
      :fetch => <Icon name={icons.paw_print}/>
    }
    {verb.label}
  </button>
}

view ThingList(edit picked: Thing) {
  <select aria-label="Thing" value={edit @picked}>
    for room in Room.all {
      <optgroup label={room.label}>
        for thing in Thing.all.filter(thing => thing.room == room) {
          <option value={thing.name}>{thing.label}</option>
        }
      </optgroup>
    }
  </select>
}
