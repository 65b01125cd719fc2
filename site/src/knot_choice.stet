// The control that chooses which knot the hagfish ties.
import browser
import icons { Icon }
import widgets/floating
import widgets/menus { PickedWith }
import ./exhibit
import ./knots { Kind }

const choices: List<Kind?> = [none, :overhand, :figure_eight]

table name_of(choice: Kind?) -> Str {
  none                => "Either"
  some(:overhand)     => "Overhand"
  some(:figure_eight) => "Figure-eight"
}

pub view KnotChoice() {
  // The keys that work it mustn't work a hand too. An open list keeps Escape to itself.
  <div on.keydown={if event.key != "Escape" { event.stop_propagation() }}>
    <menus.Select id="knot" aria-label="Knot" placement={floating.Placement { side: :top }}>
      view label() {
        <span class="caption" aria-hidden="true">"Knot" <Icon name={icons.chevron_up}/></span>
        <span class="chosen">{name_of(exhibit.chosen_kind)}</span>
      }
      for index, choice in choices key index {
        <menus.Option selected={choice == exhibit.chosen_kind} on.click={choose(choice, value)}>
          {name_of(choice)}
        </menus.Option>
      }
    </menus.Select>
  </div>
}

// After a pick by pointer, the arrow keys go back to the hand.
action choose(choice: Kind?, picked_with: PickedWith) {
  overlap if running

  exhibit.choose_knot(choice)
  if picked_with == :key { return }

  // The list gives the focus to its button as it goes.
  await next_draw()
  document.element("button#knot").blur()
}
