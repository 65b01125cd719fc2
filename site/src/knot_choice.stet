// The control that chooses which knot the hagfish ties.
import browser
import icons { Icon }
import widgets/floating
import widgets/menus { PickedWith }
import ./exhibit
import ./knots { Kind }

const choices: List<Kind?> = [none, :overhand, :figure_eight]

table name_of(choice: Kind?) -> Str {
  none                => "Either"
  some(:overhand)     => "Overhand"
  some(:figure_eight) => "Figure-eight"
}

pub view KnotChoice() {
  // The keys that work it mustn't work a hand too. An open list keeps Escape to itself.
  <div on.keydown={if event.key != "Escape" { event.stop_propagation() }}>
    <menus.Select
      id="knot"
      aria-label="Knot"
      placement={floating.Placement { side: :top }}
      on.touchend={if stands_in_for_click(event) { menus.open_menu("knot") }}
    >
      view label() {
        <span class="caption" aria-hidden="true">"Knot" <Icon name={icons.chevron_up}/></span>
        <span class="chosen">{name_of(exhibit.chosen_kind)}</span>
      }
      for index, choice in choices key index {
        <menus.Option
          selected={choice == exhibit.chosen_kind}
          on.click={choose(choice, value)}
          on.touchend={
            if stands_in_for_click(event) {
              menus.close_menu()
              choose(choice, :pointer)
            }
          }
        >
          {name_of(choice)}
        </menus.Option>
      }
    </menus.Select>
  </div>
}

// While one finger is dragging the hagfish, a browser may send no click for another's tap. So the
// tap's end counts instead, and any click is called off.
fn stands_in_for_click(event: BasicEvent) -> Bool {
  if exhibit.is_dragging { event.prevent_default() }
  exhibit.is_dragging
}

// After a pick by pointer, the arrow keys go back to the hand.
action choose(choice: Kind?, picked_with: PickedWith) {
  overlap if running

  exhibit.choose_knot(choice)
  if picked_with == :key { return }

  // The list gives the focus to its button as it goes.
  await next_draw()
  document.element("button#knot").blur()
}
