import ./body { Body, bead_count }
import ./knots { Kind }
import ./true_knots

pub fn body_shaped(kind: Kind, start: Int) -> Body {
  Body.of(true_knots.laid_out(kind, start)) else panic("a knot's path keeps the body's rules")
}

pub fn straight_body() -> Body { body_shaped(:overhand, bead_count) }
