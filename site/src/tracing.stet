// How the pebble's path is laid out on paper.
import ./round { Round }
import ./vector { Vector, xy }

// The sheet is measured in its own pixels, whatever size it's shown at.
pub const width = 1800
const side_margin = 70.0
const top_margin = 130.0
const bottom_margin = 90.0
pub const label_radius = 19.0

// These are in ball radii.
const least_shown = 36.0
const shown_beyond = 9.0

// `origin` is where the world's origin is on the sheet, and `scale` is pixels for each ball radius.
pub data Sheet { origin: Vector, scale: F64, height: Int }

// A sheet that has room for everywhere that the pebble went, without distortion. The part of the
// hill that's well beyond that is left off, so that a short climb is drawn larger.
pub fn Sheet.new(round: Round) -> Sheet {
  ground = round.hill.course().ground
  path = round.kicks.flat_map(kick => kick.roll.path)
  right = max(least_shown, (path.map(point => point.x).max() else 0.0) + shown_beyond)
  outline = ground.survey(0.0, ground.length, 1.0).map(spot => spot.point)
  var low = Vector {}, high = Vector {}
  for point in path + outline.filter(point => point.x <= right) {
    low = xy(min(low.x, point.x), min(low.y, point.y))
    high = xy(max(high.x, point.x), max(high.y, point.y))
  }

  scale = (F64(width) - 2.0 * side_margin) / (high.x - low.x)
  height = top_margin + (high.y - low.y) * scale + bottom_margin
  Sheet {
    origin: xy(side_margin - low.x * scale, top_margin + high.y * scale),
    scale,
    height: height.ceil().to_int_clamped(1, width),
  }
}

pub fn Sheet.place(self, point: Vector) -> Vector { @origin + xy(point.x, -point.y) * @scale }

// Where each kick's number goes: under where it began, or beside any that are in the way. That's to
// their right, unless the sheet ends there.
pub fn Sheet.labels(self, round: Round) -> List<Vector> {
  claim result.size == round.kicks.size

  var labels = List<Vector>()
  for kick in round.kicks {
    var at = @place(kick.roll.start.under.point) + xy(0.0, 62.0)
    var step = 4.0
    while labels.any(other => (other - at).length() < 2.2 * label_radius) {
      if at.x > F64(width) - side_margin { step = -4.0 }
      at.x += step
    }

    labels.push(at)
  }

  labels
}

// The part of each kick's path that's been inked, when `progress` of the whole has. Kicks that
// haven't been reached are left out.
pub fn inked(round: Round, progress: F64) -> List<List<Vector>> {
  // Each line is the start of its own kick's path, and in the end every path is there in full.
  claim result.size <= round.kicks.size
  claim every i, line in result { is_start_of(line, round.kicks[i].roll.path) }
  claim if progress >= 1.0 {
    result.size == round.kicks.size
      and every i, line in result { line.size == round.kicks[i].roll.path.size }
  }

  total = round.kicks.sum(kick => kick.roll.path.size)
  var left = if progress >= 1.0 { total } else { (F64(total) * progress).to_int_clamped(0, total) }
  var paths = List<List<Vector>>()
  for done, kick in round.kicks {
    invariant left >= 0 and paths.size <= done and (left == 0 or paths.size == done)
    invariant if progress >= 1.0 {
      paths.size == done
        and left == round.kicks[done..].sum(later => later.roll.path.size)
        and every i, line in paths { line.size == round.kicks[i].roll.path.size }
    }

    count = min(left, kick.roll.path.size)
    if count > 0 { paths.push(kick.roll.path[..count]) }
    left -= count
  }

  paths
}

spec fn is_start_of(line: [Vector], path: [Vector]) -> Bool {
  line.size <= path.size and identical(line, path[..line.size])
}
