// The sky and the distant savanna, drawn in pixels. Nearer layers slide by faster.
import browser
import ../camera { Camera }
import ../noise { noise }
import ../vector { Vector, xy }
import ./pen { Pen, disk, glow, in_radii, line, oval, polygon }
import ./theme { Theme }

pub fn paint_backdrop(pen: Pen, camera: Camera, theme: Theme, time: F64) {
  sky = pen.create_linear_gradient(0, 0, 0, camera.height * 0.62)
  sky.add_color_stop(0, theme.zenith)
  sky.add_color_stop(1, theme.horizon)
  pen.fill_style = sky
  pen.fill_rect(0, 0, camera.width, camera.height)
  if theme == :night {
    paint_milky_way(pen, camera, time)
  } else {
    paint_sun(pen, camera, theme)
    paint_clouds(pen, camera, time)
  }

  paint_range(pen, camera, Range { horizon: 0.5, height: 1.3, pace: 0.06, color: theme.far })
  near = Range { horizon: 0.61, height: 0.7, pace: 0.16, color: theme.near }
  paint_range(pen, camera, near)
  paint_acacias(pen, camera, near)
}

fn paint_sun(pen: Pen, camera: Camera, theme: Theme) {
  at = xy(camera.width * 0.56, camera.height * (0.46 - 0.4 * theme.sun))
  glow(pen, at, camera.scale() * 7.0, "#fff3c890", "#fff3c800")
  disk(pen, at, camera.scale() * (1.6 - 0.8 * theme.sun), "#fff8e0")
}

fn paint_clouds(pen: Pen, camera: Camera, time: F64) {
  unit = camera.scale()
  for i in 0..5 {
    drift = (F64(i) * 0.21 + time * 0.002 - camera.focus.x * 0.001).floor_mod(1.0)
    at = xy((drift * 1.4 - 0.2) * camera.width, camera.height * (0.1 + 0.25 * noise(i, 4)))
    size = unit * (1.6 + 1.6 * noise(i, 5))
    oval(pen, at, size, size * 0.11, "#ffffff38")
    oval(pen, at + xy(size * 0.3, -size * 0.11), size * 0.6, size * 0.1, "#ffffff30")
  }
}

// Dung beetles really do steer by it.
fn paint_milky_way(pen: Pen, camera: Camera, time: F64) {
  (from, to) = (xy(0.0, camera.height * 0.5), xy(camera.width * 0.85, -camera.height * 0.05))
  for i in 0..7 {
    glow(pen, from.toward(to, F64(i) / 6.0), camera.width * 0.16, "#b9b0ff24", "#b9b0ff00")
  }

  pen.fill_style = "#fffaeb"
  for i in 0..320 {
    anywhere = xy(noise(i, 6) * camera.width, noise(i, 7) * camera.height * 0.65)
    at = if i % 2 == 0 { anywhere } else { from.toward(to, noise(i, 6)).toward(anywhere, 0.25) }
    size = 0.8 + 1.6 * noise(i, 8).powi(4)
    pen.global_alpha = 0.65 + 0.3 * (time + F64(i)).sin()
    pen.fill_rect(at.x, at.y, size, size)
  }

  pen.global_alpha = 1
}

// A line of hills. `horizon` is a share of the screen's height, and `height` is in ball radii.
data Range { horizon: F64, height: F64, pace: F64, color: Str }

// The pixel on the range's crest that is `along` radii from its start.
fn Range.crest(self, camera: Camera, along: F64) -> Vector {
  phase = along + @pace * 90.0
  swell = (phase * 0.19).sin() + 0.45 * (phase * 0.47 + 1.0).sin() + 0.12 * (phase * 1.3).sin()
  shift = xy(along - camera.focus.x * @pace, camera.focus.y * @pace * 0.6 - swell * @height)
  xy(0.0, camera.height * @horizon) + shift * camera.scale()
}

fn paint_range(pen: Pen, camera: Camera, range: Range) {
  left = camera.focus.x * range.pace
  step = camera.width / camera.scale() / 80.0
  crest = List.filled_by(81, i => range.crest(camera, left + F64(i) * step))
  polygon(pen, crest + [xy(camera.width, camera.height), xy(0.0, camera.height)], range.color)
}

fn paint_acacias(pen: Pen, camera: Camera, range: Range) {
  for i in 0..12 {
    root = range.crest(camera, F64(i) * 8.0 + 5.0 * noise(i, 9))
    size = camera.scale() * (0.55 + 0.5 * noise(i, 10))
    in_radii(pen, root, size, () => paint_acacia(pen, range.color))
  }
}

fn paint_acacia(pen: Pen, color: Str) {
  line(pen, [xy(0.0, -0.2), xy(0.1, 0.8), xy(-0.6, 1.6)], 0.15, color)
  line(pen, [xy(0.1, 0.8), xy(0.5, 1.3), xy(1.0, 1.6)], 0.1, color)
  line(pen, [xy(0.1, 0.8), xy(0.15, 1.8)], 0.08, color)
  oval(pen, xy(-0.55, 1.7), 1.0, 0.2, color)
  oval(pen, xy(0.85, 1.68), 0.85, 0.18, color)
  oval(pen, xy(0.1, 1.92), 1.1, 0.22, color)
}
