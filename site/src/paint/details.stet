// What grows on the hill and lies in it, drawn in ball radii. None of it gets in the ball's way.
import browser
import math { tau }
import ./terrain { surface_color }
import ../dust { Dust }
import ../ground { Spot }
import ../hills { Course }
import ../noise { noise }
import ../vector { Vector, heading, xy }
import ./pen { Pen, blade, disk, glow, line, oval, placed, polygon }

// Each spot keeps its own number as the camera moves, so its details stay put.
fn seed_of(spot: Spot) -> Int { (spot.distance * 16.0).to_int_clamped(-9999, 9999) }

// These are painted before the ground, which hides their roots.
pub fn paint_plants(pen: Pen, spots: [Spot], time: F64) {
  for spot in spots {
    seed = seed_of(spot)
    breeze = 0.12 * (time * 1.3 + spot.distance * 0.4).sin()
    root = spot.point - xy(0.0, 0.15)
    if spot.surface == :grass {
      tip = root + xy(noise(seed, 1) * 0.6 - 0.3 + breeze, 0.45 + 0.5 * noise(seed, 2))
      blade(pen, root, tip, 0.16, if noise(seed, 3) < 0.5 { "#6b9232" } else { "#8db545" })
      if noise(seed, 4) < 0.05 { paint_flower(pen, root, seed, breeze) }
    } else if spot.surface != :clay and noise(seed, 4) < 0.025 {
      paint_tussock(pen, root, seed, breeze)
    }
  }
}

fn paint_flower(pen: Pen, root: Vector, seed: Int, breeze: F64) {
  head = root + xy(noise(seed, 5) - 0.5 + breeze * 1.5, 1.3 + 1.2 * noise(seed, 6))
  blade(pen, root, head, 0.1, "#5d8430")
  color = if noise(seed, 7) < 0.5 { "#fff4e0" } else { "#f28c5a" }
  for petal in 0..6 {
    angle = F64(petal) * tau / 6.0
    oval(pen, head + heading(angle) * 0.17, 0.14, 0.075, color, tilt: angle)
  }

  disk(pen, head, 0.08, "#e0a020")
}

fn paint_tussock(pen: Pen, root: Vector, seed: Int, breeze: F64) {
  for i in -3..=3 {
    tip = xy(F64(i) * 0.3 + breeze * 2.0, 1.2 + 1.6 * noise(seed + i, 5) - 0.15 * F64(i.abs()))
    blade(pen, root + xy(F64(i) * 0.06, 0.0), root + tip, 0.1, "#a98f4c")
  }
}

pub fn paint_grit(pen: Pen, spots: [Spot]) {
  for spot in spots {
    seed = seed_of(spot)
    in_crust = spot.point - spot.normal() * (0.12 + 0.24 * noise(seed, 8))
    match spot.surface {
      :earth => if noise(seed, 9) < 0.4 { oval(pen, in_crust, 0.08, 0.05, "#8a552c") }
      :sand => disk(pen, in_crust, 0.03, "#c79c55")
      :clay => if noise(seed, 9) < 0.25 {
        line(pen, [in_crust, in_crust + spot.tangent() * 0.5], 0.05, "#dff2ffb0")
      }
      :grass => {}
    }

    if noise(seed, 10) < 0.16 {
      size = 0.08 + 0.3 * noise(seed, 11).powi(3)
      buried = spot.point - xy(0.0, 1.0 + 8.0 * noise(seed, 12))
      oval(pen, buried, size * 1.4, size, "#ffdcb01c", tilt: noise(seed, 13) * tau)
    }
  }
}

// A string of lights marks how far the hollow reaches, and a flag its middle.
pub fn paint_hollow(pen: Pen, course: Course, time: F64) {
  for i, spot in course.ground.survey(course.hollow_from, course.hollow_to, 0.7) {
    at = spot.point - spot.normal() * 0.22
    glow(pen, at, 0.42 + 0.1 * (time * 3.0 - F64(i)).sin(), "#fff0a0c0", "#fff0a000")
    disk(pen, at, 0.09, "#ffffff")
  }

  placed(pen, course.burrow().point, 0.0, () => {
    flutter = 0.15 * (time * 3.0).sin()
    polygon(pen, [xy(0.05, 4.2), xy(1.7, 3.75 + flutter), xy(0.05, 3.2)], "#e8503a")
    line(pen, [xy(0.0, 0.0), xy(-0.05, 2.0), xy(0.05, 4.3)], 0.1, "#f3e2bd")
    paint_burrow(pen, time)
  })
}

// Three hungry grubs are waiting for her.
fn paint_burrow(pen: Pen, time: F64) {
  line(pen, [xy(0.0, -0.85), xy(0.6, -1.6), xy(2.0, -2.0)], 0.7, "#24130b")
  oval(pen, xy(3.2, -1.9), 1.6, 0.85, "#24130b")
  for i in 0..3 {
    tail = xy(2.6 + 0.8 * F64(i), -2.42)
    head = tail + xy(-0.2, 0.5 + 0.06 * (time * 4.0 + F64(i) * 2.0).sin())
    line(pen, [tail, tail - xy(0.2, 0.0), head], 0.36, "#f3e2bd")
    for side in [-0.07, 0.07] { disk(pen, head + xy(side, 0.03), 0.035, "#24130b") }
  }
}

pub fn paint_dust(pen: Pen, dust: Dust) {
  for puff in dust.puffs {
    pen.global_alpha = 0.8 * (1.0 - puff.faded)
    disk(pen, puff.point, 0.07 + 0.2 * puff.faded, surface_color(puff.surface))
  }

  pen.global_alpha = 1
}
