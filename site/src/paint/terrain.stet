// The hill itself, drawn in ball radii.
import ../ground { Spot, Surface }
import ../vector { Vector, xy }
import ./pen { Pen, line, polygon }
import ./theme { Theme }

pub table surface_color(surface: Surface) -> Str {
  :earth => "#b4763f"
  :grass => "#7fa33c"
  :sand  => "#ecc986"
  :clay  => "#6f93ad"
}

pub fn paint_ground(pen: Pen, spots: [Spot], theme: Theme) {
  polygon(pen, beneath(spots, 0.0), theme.soil)
  for depth in [1.5, 3.2, 5.6, 9.0] { polygon(pen, beneath(spots, depth), "#1c0c0820") }
  for run in surface_runs(spots) {
    top = run.map(spot => spot.point)
    bottom = run.reversed().map(spot => spot.point - spot.normal() * 0.45)
    polygon(pen, top + bottom, surface_color(run[0].surface))
    line(pen, top, 0.05, "#ffffff38")
  }
}

// The outline of everything that's more than `depth` under the surface, with a ripple in it.
fn beneath(spots: [Spot], depth: F64) -> List<Vector> {
  [first, .., last] = spots else return []
  layer = spots.map(spot => {
    ripple = 1.0 + 0.12 * (spot.distance * 0.45 + depth * 2.0).sin()
    spot.point - xy(0.0, depth * ripple)
  })

  layer + [last.point - xy(0.0, 200.0), first.point - xy(0.0, 200.0)]
}

// Splits the spots where the surface changes. Each run ends with the next one's first spot.
pub fn surface_runs(spots: [Spot]) -> List<List<Spot>> {
  var runs = List<List<Spot>>()
  var from = 0
  for i, spot in spots {
    if spot.surface != spots[from].surface or i == spots.size - 1 {
      runs.push(spots[from..=i])
      from = i
    }
  }

  runs
}
