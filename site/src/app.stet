// A hagfish in an aquarium, which knots itself to get out of the visitor's hands.
import ./about { About }
import ./controls { Controls }
import ./exhibit
import ./keys
import ./placard { Placard }
import ./stage { Stage }

view Page() {
  live escapes = exhibit.aquarium.escapes

  <main class="dark" on.keydown={keys.press(event)}>
    <div class="stage">
      <Stage/>
      <header>
        <hgroup>
          <h1>"A Hagfish in the Hand"</h1>
          <p>
            if @escapes == 0 {
              "Nobody holds one for long."
            } else {
              "Hagfish {@escapes}, visitor 0"
            }
          </p>
        </hgroup>
        <About/>
      </header>
    </div>
    <Controls/>
    <Placard/>
  </main>
}
