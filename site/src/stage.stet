// The picture of the tank. One canvas holds the scenery, and another over it has all that moves.
import browser
import ./draw/scene
import ./draw/scenery
import ./exhibit

// A hidden tab gets no frames, and a slow one gets few, so a long gap counts as this many seconds.
const longest_frame = 0.05

pub view Stage() {
  <canvas id="scenery" aria-hidden="true"></canvas>
  <canvas
    id="tank"
    role="img"
    aria-label="A hagfish in a tank"
    class.can-grab={exhibit.can_grab}
    class.dragging={exhibit.is_dragging}
    on.pointerdown={exhibit.press(event)}
    on.pointermove={exhibit.move(event)}
    on.pointerup={exhibit.lift(event)}
    on.pointercancel={exhibit.cancel(event)}
    on.mount={await animate(element)}
  ></canvas>
}

fn animate(canvas: HTMLCanvasElement) {
  pen = canvas.get_context("2d") else return
  var last_frame = await Window.next_frame()
  var size = (0, 0), tank = exhibit.shown.tank
  loop {
    // A tank that has kept its old shape can change at any frame, even during a pause.
    (width, height) = sharp_size(canvas)
    exhibit.fit_tank(F64(width) / F64(height))
    if (width, height) != size or exhibit.shown.tank != tank {
      (size, tank) = ((width, height), exhibit.shown.tank)
      resize(canvas, width, height)
    }

    scene.paint(pen, exhibit.shown, exhibit.shows_numbers)
    now = await Window.next_frame()
    exhibit.advance(min((now - last_frame) / 1000.0, longest_frame))
    last_frame = now
  }
}

// More than two of the screen's pixels to each of the page's would cost more than it shows.
fn sharp_size(canvas: HTMLCanvasElement) -> (Int, Int) {
  ratio = min(window.device_pixel_ratio, 2.0)
  (
    (F64(canvas.client_width) * ratio).to_int_clamped(1),
    (F64(canvas.client_height) * ratio).to_int_clamped(1),
  )
}

fn resize(canvas: HTMLCanvasElement, width: Int, height: Int) {
  backdrop = document.element("canvas#scenery")
  for layer in [canvas, backdrop] {
    layer.width = width
    layer.height = height
  }

  if backdrop.get_context("2d") is some(pen) { scenery.paint(pen, exhibit.shown.tank) }
}
