// The picture of the tank. One canvas holds the scenery, another over it has all that moves, and a
// third is the close-up.
import browser
import ./draw/pen { View }
import ./draw/scene
import ./draw/scenery
import ./exhibit
import ./inset { Area, Room }

// A hidden tab gets no frames, and a slow one gets few, so a long gap counts as this many seconds.
const longest_frame = 0.05

pub view Stage() {
  // If the browser's graphics process restarts, every canvas comes back blank. The others are
  // painted at each frame anyway.
  <canvas
    id="scenery"
    aria-hidden="true"
    on.mount={element.on_contextrestored(_ => paint_scenery())}
  ></canvas>
  <canvas
    id="tank"
    role="img"
    aria-label="A hagfish in a tank"
    class.can-grab={exhibit.can_grab}
    class.dragging={exhibit.is_dragging}
    on.pointerdown={exhibit.press(event)}
    on.pointermove={exhibit.move(event)}
    on.pointerup={exhibit.lift(event)}
    on.pointercancel={exhibit.cancel(event)}
    on.mount={await animate(element)}
  ></canvas>
  <canvas id="close-up" role="img" aria-label="A close-up of the knot" hidden></canvas>
}

fn animate(canvas: HTMLCanvasElement) {
  pen = canvas.get_context("2d") else return
  var last_frame = await Window.next_frame()
  var size = (0, 0), tank = exhibit.shown.tank
  loop {
    // A tank that has kept its old shape can change at any frame, even during a pause.
    (width, height) = sharp_size(canvas)
    exhibit.fit_tank(F64(width) / F64(height))
    exhibit.place_close_up(room_round(canvas))
    if (width, height) != size or exhibit.shown.tank != tank {
      (size, tank) = ((width, height), exhibit.shown.tank)
      resize(canvas, width, height)
    }

    scene.paint(pen, exhibit.shown, exhibit.shows_numbers)
    paint_close_up(document.element("canvas#close-up"))
    now = await Window.next_frame()
    exhibit.advance(min((now - last_frame) / 1000.0, longest_frame))
    last_frame = now
  }
}

// More than two of the screen's pixels to each of the page's would cost more than it shows.
fn sharp_size(canvas: HTMLCanvasElement) -> (Int, Int) {
  ratio = min(window.device_pixel_ratio, 2.0)
  (
    (F64(canvas.client_width) * ratio).to_int_clamped(1),
    (F64(canvas.client_height) * ratio).to_int_clamped(1),
  )
}

fn resize(canvas: HTMLCanvasElement, width: Int, height: Int) {
  for layer in [canvas, document.element("canvas#scenery")] {
    layer.width = width
    layer.height = height
  }

  paint_scenery()
}

fn paint_scenery() {
  pen = document.element("canvas#scenery").get_context("2d") else return
  scenery.paint(pen, exhibit.shown.tank)
}

fn room_round(canvas: HTMLCanvasElement) -> Room {
  picture = canvas.get_bounding_client_rect()
  controls = document.query_selector_all(".controls .group, .corner > button, .replay-badge")
  Room {
    width: canvas.client_width,
    height: canvas.client_height,
    controls: controls.map(control => area_of(control, picture)),
    title: area_of(document.element("hgroup"), picture),
  }
}

fn area_of(element: Element, picture: DOMRect) -> Area {
  box = element.get_bounding_client_rect()
  Area {
    left: (box.left - picture.left).round().to_int_clamped(),
    top: (box.top - picture.top).round().to_int_clamped(),
    right: (box.right - picture.left).round().to_int_clamped(),
    bottom: (box.bottom - picture.top).round().to_int_clamped(),
  }
}

// It's small, so it can afford every one of the screen's pixels.
fn paint_close_up(canvas: HTMLCanvasElement) {
  canvas.hidden = exhibit.close_up is none
  inset = exhibit.close_up else return
  center = exhibit.shown.knot_center() else panic("only a knot has a close-up")
  pen = canvas.get_context("2d") else return
  for (name, pixels) in [("left", inset.left), ("top", inset.top), ("width", inset.side)] {
    canvas.style.set_property(name, "{pixels}px")
  }

  side = (F64(inset.side) * window.device_pixel_ratio).round().to_int_clamped(1)
  if canvas.width != side { canvas.width = side }
  if canvas.height != side { canvas.height = side }
  view = View { center, reach: F64(inset.side) / 2.0 / inset.scale }
  scene.paint_close_up(pen, exhibit.shown, exhibit.shows_numbers, view)
}
