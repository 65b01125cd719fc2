// A rubber glove that pinches the hagfish. The fingers go behind the body, and the thumb in front.
import browser
import ../hagfish { Hand }
import ../hands { Glove, side_of }
import ../vector { Vector }
import ./pen { Pen, gradient, outline, stroke_curve }

pub fn paint_fingers(pen: Pen, hand: Hand, glove: Glove, is_open: Bool) {
  enter(pen, hand, glove)
  paint_sleeve(pen)
  parts = [
    (shape([(66, -126), (34, -142), (4, -134)]), 15.0),
    (shape([(52, -116), (6, -128), (-30, -102)]), 18.0),
    (shape([(42, -104), (-12, -106), (-38, -60)]), 19.0),
    (shape([(36, -90), (-12, -76), if is_open { (-24, -22) } else { (-5, -6) }]), 20.0),
  ]
  palm = [(shape([(50, -104), (83, -126)]), 56.0), (shape([(62, -80), (86, -114)]), 34.0)]
  for (line, width) in palm { stroke_curve(pen, line, width + 3.0, rim) }
  for (line, width) in parts { paint_digit(pen, line, width) }
  for (line, width) in palm { stroke_curve(pen, line, width, rubber) }
  stroke_curve(pen, shape([(44, -116), (66, -126), (86, -142)]), 14.0, sheen)
  stroke_curve(pen, shape([(88, -166), (106, -148), (120, -120)]), 13.0, rim)
  stroke_curve(pen, shape([(88, -166), (106, -148), (120, -120)]), 10.0, "#f3cf6b")
  pen.restore()
}

pub fn paint_thumb(pen: Pen, hand: Hand, glove: Glove, is_open: Bool) {
  enter(pen, hand, glove)
  paint_digit(pen, shape([(62, -76), (48, -26), if is_open { (22, 2) } else { (3, 1) }]), 23.0)

  // This hides the thumb's outline where it joins the palm.
  stroke_curve(pen, shape([(61, -73), (66, -92)]), 27.0, rubber)
  pen.restore()
}

const rubber = "#e3b043"
const rim = "#9a6a22"
const sheen = "rgb(255 240 180 / 0.3)"

// The shapes are a right hand's, with the pinch at the origin. Hand 0 is its mirror image.
fn enter(pen: Pen, hand: Hand, glove: Glove) {
  pen.save()
  pen.translate(glove.place.x, glove.place.y)
  pen.scale(side_of(hand), 1.0)
  pen.rotate(-0.25)
  pen.global_alpha = glove.presence * glove.presence
}

fn shape(points: [(Int, Int)]) -> List<Vector> {
  points.map(((x, y)) => Vector { x: F64(x), y: F64(y) })
}

fn paint_digit(pen: Pen, line: [Vector], width: F64) {
  stroke_curve(pen, line, width + 3.0, rim)
  stroke_curve(pen, line, width, rubber)
  stroke_curve(pen, line.map(point => point + Vector { x: -2.0, y: -3.0 }), 0.3 * width, sheen)
}

// The arm fades into the water, so that it doesn't hide the tank.
fn paint_sleeve(pen: Pen) {
  outline(pen, shape([(88, -166), (200, -272), (252, -204), (120, -120)]))
  (wrist, elbow) = (Vector { x: 104.0, y: -143.0 }, Vector { x: 218.0, y: -230.0 })
  pen.fill_style = gradient(pen, wrist, elbow, [(0.0, "#c9962f"), (1.0, "rgb(201 150 47 / 0)")])
  pen.fill()
}
