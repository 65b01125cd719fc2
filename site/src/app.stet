// A hagfish in an aquarium, which knots itself to get out of the visitor's hands.
import ./about { About }
import ./controls { Controls }
import ./exhibit
import ./placard { Placard }
import ./stage { Stage }
import ./vector { Vector }

fn press_key(event: KeyEvent) {
  if not exhibit.is_held or event.alt or event.ctrl or event.meta { return }
  match event.key {
    "ArrowLeft" => exhibit.nudge(Vector { x: -1.0 })
    "ArrowRight" => exhibit.nudge(Vector { x: 1.0 })
    "ArrowUp" => exhibit.nudge(Vector { y: -1.0 })
    "ArrowDown" => exhibit.nudge(Vector { y: 1.0 })
    "Escape" => exhibit.let_go()
    else => return
  }

  event.prevent_default()
}

view Page() {
  live escapes = exhibit.aquarium.escapes

  <main class="dark" on.keydown={press_key(event)}>
    <div class="stage">
      <Stage/>
      <header>
        <hgroup>
          <h1>"A Hagfish in the Hand"</h1>
          <p>
            if @escapes == 0 {
              "Nobody holds one for long."
            } else {
              "Hagfish {@escapes}, visitor 0"
            }
          </p>
        </hgroup>
        <About/>
      </header>
    </div>
    <Controls/>
    <Placard/>
  </main>
}
