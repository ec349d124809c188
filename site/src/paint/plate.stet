// The tracing, drawn like a plate in a naturalist's notebook.
import browser
import ../hills { Course }
import ../round { Kick, Round }
import ../tracing { Sheet, inked }
import ../vector { Vector, xy }
import ../words
import ./pen { Pen, disk, in_radii, line, polygon, ring }
import ./terrain { surface_color, surface_runs }

const paper = "#f7eed9"
const pencil = "#6b5640"

// One for each kick.
pub const inks: List<Literal> = [
  "#c2362b", "#1f6fb2", "#2e7d32", "#8e3fa8", "#c96a00", "#00807a", "#c2297a", "#4549b8", "#6f7300",
  "#30302e",
]

pub fn paint_plate(pen: Pen, sheet: Sheet, round: Round, progress: F64) {
  pen.fill_style = paper
  pen.fill_rect(0, 0, tracing.width, sheet.height)
  pen.line_cap = :round
  pen.line_join = :round
  paths = inked(round, progress)
  in_radii(pen, sheet.origin, sheet.scale, () => {
    paint_profile(pen, round.hill.course())
    for i, path in paths {
      paint_kick(pen, round.kicks[i], path, inks[i], 4.0 / sheet.scale)
    }
  })

  for i, at in sheet.labels(round)[..paths.size] { paint_number(pen, at, i) }
  paint_caption(pen, round)
}

fn paint_profile(pen: Pen, course: Course) {
  spots = course.ground.survey(0.0, course.ground.length, 0.4)
  for run in surface_runs(spots) {
    crust = run.map(spot => spot.point - spot.normal() * 0.3)
    line(pen, crust, 0.55, "{surface_color(run[0].surface)}90")
  }

  for i, spot in spots {
    length = if i % 2 == 0 { 1.5 } else { 0.9 }
    line(pen, [spot.point, spot.point - xy(0.45, 1.0) * length], 0.04, "{pencil}70")
  }

  line(pen, spots.map(spot => spot.point), 0.1, pencil)
  top = course.burrow().point + xy(0.0, 4.2)
  polygon(pen, [top, top + xy(1.6, -0.5), top + xy(0.0, -1.0)], pencil)
  line(pen, [course.burrow().point, top], 0.08, pencil)
}

// The ball is outlined where it parked, once the ink has got that far.
fn paint_kick(pen: Pen, kick: Kick, path: [Vector], ink: Str, nib: F64) {
  if path.size == kick.roll.path.size and kick.ending is :parked(parked) {
    disk(pen, parked.ball.center, 1.0, "{ink}22")
    ring(pen, parked.ball.center, 1.0, 0.35 * nib, ink)
  }

  line(pen, path, nib, ink)
  if path.last() is some(tip) { disk(pen, tip, 1.6 * nib, ink) }
}

fn paint_number(pen: Pen, at: Vector, index: Int) {
  disk(pen, at, tracing.label_radius, inks[index])
  pen.font = "600 23px Georgia, serif"
  pen.text_align = :center
  pen.fill_style = paper
  pen.fill_text("{index + 1}", at.x, at.y + 7.0)
}

fn paint_caption(pen: Pen, round: Round) {
  pen.text_align = :left
  pen.fill_style = "#3a2a1a"
  pen.font = "600 54px Georgia, serif"
  pen.fill_text(round.hill.title, 70, 100)
  pen.fill_style = pencil
  pen.font = "italic 30px Georgia, serif"
  pen.fill_text("The pebble's path in {words.kicks(round.kicks.size)}", 70, 148)
}
