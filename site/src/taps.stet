// A browser may send no click for a tap while another finger is down. So the page sends that click
// itself, to whatever was tapped, and calls off any that the browser would have sent.
import browser
import ./vector { Vector }

// A finger that goes more pixels than this is dragging, scrolling or zooming, and one that stays
// longer is only resting there.
const tap_distance = 20.0
const tap_time = 1s

data Landing { place: Vector, time: Moment }

// How each finger has landed since the screen was last clear of them, and whether two or more
// have been down at once.
var landings = Map<Int, Landing>()
var is_crowded = false

pub fn note_landing(event: BasicEvent) {
  touch_event = browser.event_of(event.handle)?.as<TouchEvent>() else return
  @is_crowded = touch_event.touches.size > 1
  if not @is_crowded { @landings = Map() }
  for finger in touch_event.changed_touches {
    @landings[finger.identifier] = Landing { place: place_of(finger), time: Clock.now() }
  }
}

pub fn click_if_crowded(event: BasicEvent) {
  if not @is_crowded { return }
  event.prevent_default()
  touch_event = browser.event_of(event.handle)?.as<TouchEvent>() else return
  target = touch_event.target?.as<Element>() else return
  if target.closest(":disabled") is not none { return }

  // The event lists every finger that lifts at that instant, and not just this element's.
  finger = touch_event.changed_touches.first_where(lifted => lifted.target == target) else return
  landing = @landings.get(finger.identifier) else return
  if (place_of(finger) - landing.place).length() > tap_distance { return }
  if Clock.now() - landing.time > tap_time { return }

  // A menu takes a click whose `detail` is 0 for a key.
  _ = await target.dispatch_event(
    MouseEvent(
      "click",
      bubbles: true,
      cancelable: true,
      detail: 1,
      client_x: finger.client_x,
      client_y: finger.client_y,
    )
  )
}

fn place_of(finger: Touch) -> Vector { Vector { x: finger.screen_x, y: finger.screen_y } }
