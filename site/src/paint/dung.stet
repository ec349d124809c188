// The ball and its pebble, drawn in ball radii.
import browser
import math { tau }
import ../ball { Ball }
import ../noise { noise }
import ../pebble
import ../vector { Vector, heading, xy }
import ./pen { Pen, disk, line, oval, placed, ring }

pub const pebble_color = "#e6f1f5"

pub fn paint_ball(pen: Pen, ball: Ball) {
  shadow = 0.8 / (1.0 + max(ball.gap(), 0.0))
  oval(pen, ball.under.point, shadow, 0.12, "#00000040", tilt: ball.under.slope)
  paint_dung(pen, ball)
  paint_pebble(pen, ball)
}

pub fn paint_dung(pen: Pen, ball: Ball) {
  disk(pen, ball.center, 1.0, "#6b4726")
  placed(pen, ball.center, -ball.turn, () => paint_flecks(pen))

  // The light doesn't turn with the ball.
  (x, y) = (ball.center.x, ball.center.y)
  light = pen.create_radial_gradient(x + 0.35, y + 0.4, 0.1, x, y, 1.0)
  light.add_color_stop(0, "#ffe2a845")
  light.add_color_stop(0.6, "#40200800")
  light.add_color_stop(1, "#1c0c0470")
  pen.begin_path()
  pen.arc(x, y, 1.0, 0, tau)
  pen.fill_style = light
  pen.fill()
  ring(pen, ball.center, 0.98, 0.05, "#2c1a0c")
}

// Lumps and bits of straw, which show how the ball turns.
fn paint_flecks(pen: Pen) {
  for i in 0..34 {
    at = heading(F64(i) * 2.4) * (0.84 * (F64(i) / 34.0).sqrt())
    if i % 3 == 0 {
      half = heading(noise(i, 1) * tau) * 0.1
      line(pen, [at - half, at + half], 0.03, "#c9a45a")
    } else {
      oval(pen, at, 0.06 + 0.07 * noise(i, 2), 0.06, "#3f281380", tilt: noise(i, 3) * tau)
    }
  }
}

pub fn paint_pebble(pen: Pen, ball: Ball) {
  at = ball.pebble_point()
  disk(pen, at, pebble.radius + 0.03, "#24303a")
  disk(pen, at, pebble.radius, "#a9bcc7")
  disk(pen, at + xy(0.02, 0.025), pebble.radius - 0.04, pebble_color)
}
