// The beetle, drawn in ball radii. She rolls her ball backward, with her head down.
import browser
import ../ball { Ball }
import ../stage { Beetle }
import ../vector { Vector, bearing, heading, xy }
import ./pen { Pen, disk, glow, line, oval, placed, polygon }

const shell = "#17565c"
const dark = "#0d1d24"

pub fn paint_beetle(pen: Pen, beetle: Beetle, ball: Ball, time: F64) {
  standing = 1.0 - beetle.flight
  tilt = standing * (ball.under.slope + 0.62 + 0.025 * (time * 2.5).sin()) + beetle.flight * 0.25

  // She turns round as she takes off, to face the way that she's flying.
  facing = 1.0 - 2.0 * beetle.flight
  paint_legs(pen, beetle, ball, tilt, facing, 0.14, "#35464d")
  placed(pen, beetle.point, tilt, () => {
    pen.scale(max(facing.abs(), 0.25).copysign(facing), 1)
    if beetle.flight > 0.3 { paint_wings(pen, time) }
    paint_body(pen)
  })

  paint_legs(pen, beetle, ball, tilt, facing, 0.0, dark)
}

// Her head is on the left here.
fn paint_body(pen: Pen) {
  line(pen, [xy(-0.85, 0.1), xy(-1.0, 0.38), xy(-1.17, 0.42)], 0.035, dark)
  disk(pen, xy(-1.19, 0.42), 0.06, "#f08a3c")
  polygon(
    pen,
    [xy(-0.7, 0.16), xy(-1.2, 0.02), xy(-1.08, -0.05), xy(-1.15, -0.13), xy(-0.7, -0.2)],
    dark,
  )
  oval(pen, xy(-0.78, 0.0), 0.25, 0.22, dark)
  oval(pen, xy(0.18, 0.02), 0.68, 0.47, dark)
  oval(pen, xy(0.2, 0.1), 0.61, 0.35, shell)
  for y in [0.0, 0.17] {
    line(pen, [xy(-0.1, y), xy(0.35, y + 0.02), xy(0.7, y * 0.6)], 0.025, dark)
  }

  oval(pen, xy(0.22, 0.32), 0.3, 0.05, "#8fe3d4b0", tilt: -0.08)
  oval(pen, xy(-0.42, 0.04), 0.34, 0.37, dark)
  oval(pen, xy(-0.42, 0.1), 0.28, 0.27, shell)
  oval(pen, xy(-0.45, 0.26), 0.12, 0.045, "#8fe3d4b0", tilt: 0.3)
  disk(pen, xy(-0.86, 0.04), 0.1, "#ffffff")
  disk(pen, xy(-0.85, 0.06), 0.052, dark)
}

fn paint_wings(pen: Pen, time: F64) {
  for phase in [0.0, 2.0] {
    angle = 0.9 + 0.5 * (time * 70.0 + phase).sin()
    oval(pen, xy(-0.1, 0.3) + heading(angle) * 0.65, 0.7, 0.2, "#fff6e090", tilt: angle)
  }
}

// `stagger` moves the feet along, so that the legs on her far side can be seen.
fn paint_legs(
  pen: Pen,
  beetle: Beetle,
  ball: Ball,
  tilt: F64,
  facing: F64,
  stagger: F64,
  color: Str,
) {
  (along, up) = (heading(tilt) * facing, heading(tilt).left())
  on_ground =
    beetle.point - ball.under.normal() * 0.85 - ball.under.tangent() * (0.55 - 2.0 * stagger)
  on_ball = [-1.75, -0.95].map(angle => ball.center + bearing(angle + stagger - ball.under.slope))
  for (joint, hold, bend) in [
    (-0.45, on_ground, 1.0),
    (0.0, on_ball[0], -1.0),
    (0.4, on_ball[1], -1.0),
  ] {
    hip = beetle.point + along * joint - up * 0.27
    dangling = hip + along * (0.2 + stagger) - up * 0.5
    reach = hold.toward(dangling, beetle.flight) - hip
    paint_leg(pen, hip, reach, bend, color)
  }
}

// A leg of two parts, which bends more the nearer its foot is, and can't reach far.
fn paint_leg(pen: Pen, hip: Vector, reach: Vector, bend: F64, color: Str) {
  length = max(reach.length(), 0.01)
  step = reach * (min(length, 1.35) / length)
  knee = hip + step * 0.5 + step.left() * (bend * (1.45 - step.length()) * 0.45)
  line(pen, [hip, knee], 0.12, color)
  line(pen, [knee, hip + step], 0.065, color)
}

// After dark she would be lost against the hills without this.
pub fn paint_starlight(pen: Pen, beetle: Beetle) {
  glow(pen, beetle.point, 3.4, "#aab8ff90", "#aab8ff00")
}
