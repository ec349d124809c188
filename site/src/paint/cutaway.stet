// A close-up of the ball cut in half, drawn in ball radii from its center. It shows the rule of
// parking: a plumb line hangs from the weight, and has to meet the contact point.
import ../ball { Ball }
import ../parking { is_balanced }
import ../pebble
import ../vector { Vector, xy }
import ./dung { paint_dung, paint_pebble }
import ./pen { Pen, disk, line, polygon, ring }
import ./terrain { surface_color }

pub fn paint_cutaway(pen: Pen, real: Ball) {
  ball = Ball { ..real, center: Vector {} }
  (along, up) = (real.under.tangent(), real.under.normal())
  contact = up * -(1.0 + real.gap())
  (left, right) = (contact - along * 3.0, contact + along * 3.0)
  polygon(pen, [left, right, right - up * 3.0, left - up * 3.0], surface_color(real.under.surface))
  paint_dung(pen, ball)
  disk(pen, ball.center, 0.93, "#8d6236e0")
  for share in [0.5, 1.0] {
    ring(pen, ball.center, pebble.reach * share, 0.015, "#f8ecd645")
  }

  disk(pen, ball.center, 0.03, "#f8ecd690")
  paint_pebble(pen, ball)
  paint_plumb_line(pen, ball.weight_offset(), contact, is_balanced(real))
}

fn paint_plumb_line(pen: Pen, weight: Vector, contact: Vector, is_over_contact: Bool) {
  color = if is_over_contact { "#4fd648" } else { "#ffc857" }
  tip = xy(weight.x, contact.y)
  disk(pen, contact, 0.085, "#21140e")
  disk(pen, contact, 0.05, "#ffffff")
  line(pen, [weight, tip + xy(0.0, 0.1)], 0.035, color)
  polygon(pen, [tip, tip + xy(-0.075, 0.2), tip + xy(0.075, 0.2)], color)
  disk(pen, weight, 0.07, color)
}
