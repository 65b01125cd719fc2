import widgets/dialog
import widgets/shortcuts
import ./exhibit
import ./keys

pub view About() {
  var is_open = false

  <button on.click={@is_open = true}>"About"</button>
  if @is_open {
    <dialog.Dialog class="dark about" aria-label="About the hagfish" on.close={@is_open = false}>
      <h2>"An animal that is its own lever"</h2>
      <p>
        "A hagfish has no jaws, no backbone and no limbs to push with. When it needs to brace itself, it ties a knot in its own body and pushes against that. The same knot scrapes off its slime."
      </p>
      <h3>"Things to try"</h3>
      <ul>
        <li>"Drag it over the rocks and let go, to leave it draped there."</li>
        <li>"Tap it, and a hand keeps hold. Drag that hand about, or tap it to let go."</li>
        <li>"Take a second grip and pull the two apart."</li>
        <li>"Hold the tip of its tail, so that it has no room for a knot."</li>
        <li>"Set Knot to Overhand or Figure-eight, and it ties only that one."</li>
        <li>"With Knot on Either, hold its head twice running, and it ties one of each."</li>
        <li>"Watch an escape again, and carry on from part way with another grip."</li>
      </ul>
      <details>
        <summary>"With a keyboard"</summary>
        <p>
          "Use the buttons to take hold, and then these keys. You can slide a hand while it's paused."
        </p>
        <shortcuts.Sheet commands={keys.commands}/>
        <p>"In a replay:"</p>
        <shortcuts.Sheet commands={keys.replay_commands}/>
      </details>
      <footer>
        <button
          on.click={
            exhibit.start_over()
            @is_open = false
          }
        >
          "Start over"
        </button>
        <button class="primary" autofocus on.click={@is_open = false}>
          if exhibit.is_replaying { "Back to the replay" } else { "Back to the tank" }
        </button>
      </footer>
    </dialog.Dialog>
  }
}
