// The shape of a hill, and what it's covered with. The ground is straight runs joined by circular
// bends. Every bend is wider than the ball, so the ball never touches in two places at once.
import ./vector { Vector, heading }

const bend_radius = 4.0

// `grip` is the coefficient of friction, and `drag` is that of rolling resistance.
pub table Surface | label: Str | grip: F64 | drag: F64 | bounce: F64 {
  earth           | "earth"    | 0.9       | 0.09      | 0.3
  grass           | "grass"    | 1.0       | 0.14      | 0.2
  sand            | "sand"     | 0.6       | 0.26      | 0.0
  clay            | "wet clay" | 0.07      | 0.05      | 0.1
}

// A straight stretch of ground, as a hill's designer gives it.
pub data Run { length: F64, degrees: F64, surface: Surface = :earth }

// A place on the ground. `distance` is measured along the surface, and `slope` is in radians.
pub data Spot {
  distance: F64 = 0.0,
  point: Vector = Vector {},
  slope: F64 = 0.0,
  curvature: F64 = 0.0,
  surface: Surface = :earth,
}

pub fn Spot.tangent(self) -> Vector { heading(@slope) }

pub fn Spot.normal(self) -> Vector { @tangent().left() }

// The spot that is `length` further on, if the ground goes on curving as it does here.
fn Spot.ahead(self, length: F64) -> Spot {
  turn = @curvature * length
  chord = if @curvature == 0.0 { length } else { 2.0 * (turn / 2.0).sin() / @curvature }
  Spot {
    ..self,
    distance: @distance + length,
    point: @point + heading(@slope + turn / 2.0) * chord,
    slope: @slope + turn,
  }
}

// `pieces` has the spot where each run and bend starts. The first and last go on forever.
pub type Ground { pieces: List<Spot>, pub readonly length: F64 }

pub fn Ground.new(runs: [Run]) -> Ground {
  require not runs.is_empty()

  var pieces = List<Spot>()
  var end = Spot { slope: runs[0].degrees.to_radians() }
  for run in runs {
    slope = run.degrees.to_radians()
    turn = slope - end.slope
    if turn != 0.0 {
      bend = Spot { ..end, curvature: turn.sign() / bend_radius, surface: run.surface }
      pieces.push(bend)
      end = bend.ahead(turn.abs() * bend_radius)
    }

    straight = Spot { ..end, slope, curvature: 0.0, surface: run.surface }
    pieces.push(straight)
    end = straight.ahead(run.length)
  }

  Ground { pieces, length: end.distance }
}

pub fn Ground.at(self, distance: F64) -> Spot {
  begun = @pieces.partition_point(piece => piece.distance <= distance)
  piece = @pieces[max(begun - 1, 0)]
  piece.ahead(distance - piece.distance)
}

// Finds the spot that's nearest to `point` by Newton's method, from a spot that's close to it.
pub fn Ground.nearest(self, point: Vector, guess: Spot) -> Spot {
  var spot = guess
  for _ in 0..2 {
    offset = point - spot.point

    // Near the center of a bend, every spot is as near as any other, and the step would blow up.
    stretch = max(1.0 - spot.curvature * offset.dot(spot.normal()), 0.5)
    spot = @at(spot.distance + offset.dot(spot.tangent()) / stretch)
  }

  spot
}

// Spots from one distance to another, including both, and no more than `spacing` apart.
pub fn Ground.survey(self, from: F64, to: F64, spacing: F64) -> List<Spot> {
  steps = ((to - from) / spacing).ceil().to_int_clamped(1, 100_000)
  List.filled_by(steps + 1, step => @at(from + (to - from) * F64(step) / F64(steps)))
}
