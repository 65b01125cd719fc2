// Numbers each of the knot's crossings, to match the list below the tank.
import browser
import ../crossings
import ../hagfish { Hagfish }
import ../vector { Vector, along }
import ./pen { Pen, View, dot, stroke_curve }

const colors: List<Literal> = ["#8fe3d4", "#ffd98a", "#b9c3ff", "#ffb0c8"]

pub fn color_of(number: Int) -> Literal { colors[(number - 1) % colors.size] }

pub fn paint(pen: Pen, fish: Hagfish, places: [Vector], view: View) {
  knot = fish.knot else return
  (from, to) = knot.span_on_body()
  var center = Vector {}
  for place in places[from..to] { center += place.flat() / F64(to - from) }

  pen.font = "700 16px system-ui, sans-serif"
  pen.text_align = :center
  pen.text_baseline = :middle
  for index, crossing in crossings.find(fish.body.beads, from, to) {
    // The number stands off to one side, so that it hides neither the knot nor the fingers.
    spot = along(places, crossing.earlier).flat()
    outward = spot - center
    badge = view.nearest_inside(spot + (outward + outward.across() * 1.1).with_length(66.0), 15.0)
    color = color_of(index + 1)
    stroke_curve(pen, [spot, badge], 1.3, color)
    dot(pen, spot, 2.8, color)
    dot(pen, badge, 12.0, color)
    pen.fill_style = "#07151e"
    pen.fill_text("{index + 1}", badge.x, badge.y + 1.0)
  }
}
