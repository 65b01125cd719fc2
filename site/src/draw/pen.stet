// Small helpers that let the canvas take Vectors.
import browser
import math { tau }
import ../tank { Framing, Tank }
import ../vector { Vector }

pub type Pen = CanvasRenderingContext2D

// Wipes the canvas, and sets its pen to draw in the tank's units.
pub fn begin(pen: Pen, tank: Tank) {
  begin_framed(pen, tank.framed_in(F64(pen.canvas.width), F64(pen.canvas.height)))
}

// The square of the tank that a canvas shows. It goes `reach` each way from its center.
pub data View { center: Vector, reach: F64 }

pub const whole_view = View { center: Vector {}, reach: F64.infinity() }

// Whether anything within `margin` of the place would show.
pub fn View.sees(self, place: Vector, margin: F64) -> Bool {
  max((place.x - @center.x).abs(), (place.y - @center.y).abs()) < @reach + margin
}

// The nearest place at which a dot of this radius shows whole.
pub fn View.nearest_inside(self, place: Vector, radius: F64) -> Vector {
  room = @reach - radius
  Vector {
    x: place.x.clamp(@center.x - room, @center.x + room),
    y: place.y.clamp(@center.y - room, @center.y + room),
  }
}

// The same as `begin`, for a square canvas that shows just this view.
pub fn begin_view(pen: Pen, view: View) {
  half = F64(pen.canvas.width) / 2.0
  scale = half / view.reach
  begin_framed(pen, Framing { scale, origin: Vector { x: half, y: half } - view.center * scale })
}

fn begin_framed(pen: Pen, framing: Framing) {
  Framing { scale, origin } = framing
  pen.reset_transform()
  pen.clear_rect(0, 0, pen.canvas.width, pen.canvas.height)
  pen.set_transform(scale, 0, 0, scale, origin.x, origin.y)
  pen.line_cap = :round
  pen.line_join = :round
}

pub fn outline(pen: Pen, corners: [Vector]) {
  pen.begin_path()
  for corner in corners { pen.line_to(corner.x, corner.y) }
}

// Adds a smooth curve to the path, from the first point to the last and close by the others.
pub fn curve(pen: Pen, points: [Vector]) {
  [first, .., last] = points else return
  pen.move_to(first.x, first.y)
  for index in 1..points.size - 1 {
    halfway = points[index].toward(points[index + 1], 0.5)
    pen.quadratic_curve_to(points[index].x, points[index].y, halfway.x, halfway.y)
  }

  pen.line_to(last.x, last.y)
}

pub fn stroke_curve(pen: Pen, points: [Vector], width: F64, color: Str) {
  pen.begin_path()
  curve(pen, points)
  pen.line_width = width
  pen.stroke_style = color
  pen.stroke()
}

pub fn dot(pen: Pen, center: Vector, radius: F64, color: Str) {
  pen.begin_path()
  pen.arc(center.x, center.y, radius, 0, tau)
  pen.fill_style = color
  pen.fill()
}

pub fn gradient(pen: Pen, from: Vector, to: Vector, stops: [(F64, Str)]) -> CanvasGradient {
  blend = pen.create_linear_gradient(from.x, from.y, to.x, to.y)
  for (offset, color) in stops { blend.add_color_stop(offset, color) }
  blend
}

// A color that fades out toward the edge of a circle. `rgb` is like "255 240 200".
pub fn fade(pen: Pen, center: Vector, radius: F64, rgb: Str, opacity: F64) -> CanvasGradient {
  blend = pen.create_radial_gradient(center.x, center.y, 0, center.x, center.y, radius)
  blend.add_color_stop(0, "rgb({rgb} / {opacity.to_fixed(3)})")
  blend.add_color_stop(1, "rgb({rgb} / 0)")
  blend
}

// A round patch of such a color.
pub fn glow(pen: Pen, center: Vector, radius: F64, rgb: Str, opacity: F64) {
  pen.fill_style = fade(pen, center, radius, rgb, opacity)
  pen.fill_rect(center.x - radius, center.y - radius, 2.0 * radius, 2.0 * radius)
}
