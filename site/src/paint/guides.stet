// The marks that help the player to aim. All but the pull are drawn in ball radii.
import browser
import ../parking { Perch }
import ../pull { Pull }
import ../round { Round }
import ../vector { Vector, xy }
import ./pen { Pen, disk, line, placed, polygon, ring }

// A green arrow under each perch that would hold, and a red cross under one that would slip.
pub fn paint_perches(pen: Pen, perches: [Perch]) {
  for perch in perches {
    placed(pen, perch.spot.point, perch.spot.slope, () => {
      disk(pen, xy(0.0, -0.95), 0.42, "#21140ec0")
      if perch.holds {
        polygon(pen, [xy(0.0, -0.66), xy(0.25, -1.12), xy(-0.25, -1.12)], "#9bf08a")
      } else {
        line(pen, [xy(-0.16, -0.79), xy(0.16, -1.11)], 0.1, "#ff7a66")
        line(pen, [xy(0.16, -0.79), xy(-0.16, -1.11)], 0.1, "#ff7a66")
      }
    })
  }
}

// The dots are evenly spaced in time, so they spread where the ball surges.
pub fn paint_preview(pen: Pen, path: [Vector]) {
  for i in 2..path.size by 2 {
    pen.global_alpha = min(1.0, 0.35 + F64(path.size - i) / 24.0)
    disk(pen, path[i], 0.1, "#21140e")
    disk(pen, path[i], 0.065, "#ffffff")
  }

  pen.global_alpha = 1
}

// The pebble's path on this kick, and faintly on the last one.
pub fn paint_trail(pen: Pen, round: Round) {
  if round.phase is :rolling(roll) {
    path = roll.path + [roll.ball.pebble_point()]
    line(pen, path, 0.13, "#21140e40")
    line(pen, path, 0.07, "#ffffff")
  } else if round.kicks.last() is some(kick) {
    line(pen, kick.roll.path, 0.05, "#ffffff70")
  }
}

// A band from where the pointer went down, which gets thinner as it's stretched.
pub fn paint_pull(pen: Pen, pull: Pull) {
  ring(pen, pull.from, 16.0, 2.0, "#ffffffb0")
  strength = pull.strength() else return
  line(pen, [pull.from, pull.to], 8.0 - F64(strength) * 0.055, "#f4b446")

  // The number is at the fixed end, where no finger hides it.
  disk(pen, pull.from, 17.0, "#21140e")
  pen.font = "600 15px system-ui, sans-serif"
  pen.text_align = :center
  pen.fill_style = "#f8ecd6"
  pen.fill_text("{strength}", pull.from.x, pull.from.y + 5.0)
}
