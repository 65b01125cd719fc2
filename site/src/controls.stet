// The buttons along the foot of the tank, which take hold, choose the knot, replay and set the
// pace.
import icons { Icon }
import ./exhibit
import ./knot_choice { KnotChoice }
import ./replay_controls { Winder }

pub view Controls() {
  <div class="controls" class.replaying={exhibit.is_replaying}>
    if exhibit.is_replaying {
      <div class="group first" role="group" aria-label="Winding"><Winder/></div>
    } else {
      <div class="group first" role="group" aria-label="Hands">
        <span class="wide-only">"Hold its"</span>
        for (part, bead) in [("Tail", 8), ("Middle", 44), ("Head", 74)] key part {
          <button aria-label="Hold its {part.lower_ascii()}" on.click={exhibit.hold(bead)}>
            {part}
          </button>
        }
        <button aria-disabled={not exhibit.is_held} on.click={exhibit.let_go()}>"Let go"</button>
      </div>
      <div class="group choice"><KnotChoice/></div>
    }
    <div class="group again" role="group" aria-label="Replay">
      if exhibit.is_replaying {
        <button class="carry-on" on.click={exhibit.carry_on()}>"Carry on\nfrom here"</button>
      }
      <button
        id="watch-again"
        aria-label="Watch again"
        disabled={exhibit.remembered is none}
        on.click={exhibit.watch_again()}
      >
        <Icon name={icons.rotate_ccw}/>
        <span>"Watch again"</span>
      </button>
    </div>
    <div class="group view" role="group" aria-label="View">
      <Toggle
        label="Pause"
        is_on={exhibit.pace == :paused}
        on.toggle={exhibit.toggle_pace(:paused)}
      >
        <Icon name={icons.pause}/>
      </Toggle>
      <Toggle
        label="Slow motion"
        is_on={exhibit.pace == :slow}
        on.toggle={exhibit.toggle_pace(:slow)}
      >
        <Icon name={icons.snail}/>
      </Toggle>
      <Toggle label="Numbers" is_on={exhibit.shows_numbers} on.toggle={exhibit.toggle_numbers()}>
        <Icon name={icons.hash}/>
      </Toggle>
      <Toggle label="Close-up" is_on={exhibit.shows_close_up} on.toggle={exhibit.toggle_close_up()}>
        <Icon name={icons.zoom_in}/>
      </Toggle>
    </div>
  </div>
}

view Toggle(label: Str, is_on: Bool, on.toggle, children: view()) {
  <button aria-label={label} aria-pressed={is_on} on.click={on.toggle()}>
    children()
    <span class="words">{label}</span>
  </button>
}
