// A small picture of the whole hill, in a corner of the screen.
import browser
import ../ball { Ball }
import ../camera { Camera }
import ../hills { Course }
import ../vector { xy }
import ./pen { Pen, disk, in_radii, line, polygon }
import ./terrain { surface_color, surface_runs }

const margin = 12.0
const padding = 10.0

// The flag's height, in ball radii.
const flag = 6.0

pub fn paint_map(pen: Pen, camera: Camera, course: Course, ball: Ball) {
  spots = course.ground.survey(0.0, course.ground.length, 1.0)
  burrow = course.burrow().point
  width = min(camera.width * 0.42, 240.0)
  scale = width / course.ground.at(course.ground.length).point.x
  height = (burrow.y + flag) * scale
  pen.begin_path()
  pen.round_rect(margin, margin, width + 2.0 * padding, height + 2.0 * padding, 10)
  pen.fill_style = "#21140ea0"
  pen.fill()
  in_radii(pen, xy(margin + padding, margin + padding + height), scale, () => {
    for run in surface_runs(spots) {
      line(pen, run.map(spot => spot.point), 3.0 / scale, surface_color(run[0].surface))
    }

    top = burrow + xy(0.0, flag)
    polygon(pen, [top, top + xy(3.5, -1.3), top + xy(0.0, -2.6)], "#ff6a50")
    line(pen, [burrow, top], 1.0 / scale, "#f3e2bd")
    disk(pen, ball.center + ball.under.normal() * (2.0 / scale), 4.0 / scale, "#ffffff")
  })
}
