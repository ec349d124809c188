// What part of the hill is on the screen.
import ./vector { Vector }

// The screen always has room for this many radii, which is about as far as a kick goes.
const least_width = 25.0
const least_height = 15.5

// How far down the screen the focus sits, from 0 to 1.
const focus_depth = 0.7

// The ball's center is kept this many radii from the screen's edges.
const ball_margin = 1.5

// `focus` is the point in the world that's followed, and `lead` is how far across the screen it
// sits, from 0 to 1. The sizes are in CSS pixels.
pub data Camera { focus: Vector, lead: F64, width: F64, height: F64 }

// Pixels for each ball radius.
pub fn Camera.scale(self) -> F64 { min(@width / least_width, @height / least_height) }

pub fn Camera.to_screen(self, point: Vector) -> Vector {
  offset = (point - @focus) * @scale()
  Vector { x: @width * @lead + offset.x, y: @height * focus_depth - offset.y }
}

// Whether something at this point, and no wider than a bush, might be seen.
pub fn Camera.may_show(self, point: Vector) -> Bool {
  margin = 4.0 * @scale()
  -margin <= @to_screen(point).x <= @width + margin
}

// The nearest focus to this one from which any screen shows the whole ball.
pub fn keeping_in_view(ball: Vector, focus: Vector, lead: F64) -> Vector {
  (left, right) = (least_width * lead, least_width * (1.0 - lead))
  (above, below) = (least_height * focus_depth, least_height * (1.0 - focus_depth))
  Vector {
    x: focus.x.clamp(ball.x - right + ball_margin, ball.x + left - ball_margin),
    y: focus.y.clamp(ball.y - above + ball_margin, ball.y + below - ball_margin),
  }
}
