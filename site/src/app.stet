// A hagfish in an aquarium, which knots itself to get out of the visitor's hands.
import ./about { About }
import ./controls { Controls }
import ./exhibit
import ./keys
import ./placard { Placard }
import ./replay_controls { ReplayBadge }
import ./stage { Stage }
import ./taps

view Page() {
  <main
    class="dark"
    class.replaying={exhibit.is_replaying}
    on.keydown={keys.press(event)}
    on.touchstart={taps.note_landing(event)}
    on.touchend={await taps.click_if_crowded(event)}
  >
    <div class="stage">
      <Stage/>
      <header>
        <hgroup>
          <h1>"A Hagfish in the Hand"</h1>
          <p>
            if exhibit.escapes == 0 {
              "Nobody holds one for long."
            } else {
              "Hagfish {exhibit.escapes}, visitor 0"
            }
          </p>
        </hgroup>
        if exhibit.is_replaying { <ReplayBadge/> }
        <div class="corner">
          <About/>
          if exhibit.is_replaying {
            <button class="primary" on.click={exhibit.back_to_tank()}>"Back to the tank"</button>
          }
        </div>
      </header>
    </div>
    <Controls/>
    <Placard/>
  </main>
}
