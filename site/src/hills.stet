// The hills. Each has slopes of its own, between the same foot and the same summit.
import ./ground { Ground, Run, Spot }

// `par` is the number of kicks that a good player needs.
pub table Hill | title: Str       | par: Int {
  first_rise   | "First Rise"     | 4
  terraces     | "The Terraces"   | 6
  waterhole    | "Waterhole Bank" | 6
  dunes        | "Red Dunes"      | 6
  kopje        | "The Kopje"      | 7
  star_ridge   | "Star Ridge"     | 8
}

fn earth(length: F64, degrees: F64) -> Run { Run { length, degrees, surface: :earth } }
fn grass(length: F64, degrees: F64) -> Run { Run { length, degrees, surface: :grass } }
fn sand(length: F64, degrees: F64) -> Run { Run { length, degrees, surface: :sand } }
fn clay(length: F64, degrees: F64) -> Run { Run { length, degrees, surface: :clay } }

// Nothing here is level, so a plain ball finds nowhere to stop.
table slopes(hill: Hill) -> List<Run> {
  :first_rise => [earth(12, 10), grass(11, 13), earth(7, 17), grass(9, 9), earth(10, 14)]
  :terraces   => [
    grass(7, 9), earth(4, 28), grass(8, 6), earth(4, 30), grass(8, 6), earth(5, 31), grass(7, 7),
    earth(4, 27),
  ]
  :waterhole  => [
    grass(7, 9), clay(8, 13), grass(8, 7), clay(10, 14), sand(7, 7), clay(9, 17), grass(7, 8),
    clay(6, 14),
  ]
  :dunes      => [
    sand(7, 12), earth(5, 27), sand(6, 8), earth(6, 29), sand(7, 8), sand(3, 25), sand(6, 8),
    earth(5, 30),
  ]
  :kopje      => [
    grass(8, 9), earth(3, 38), sand(5, 5), earth(3, 40), grass(6, 5), earth(8, 16), sand(4, 6),
    earth(3, 40), grass(5, 6), earth(4, 34),
  ]
  :star_ridge => [
    grass(8, 11), clay(7, 15), grass(6, 6), earth(4, 34), sand(6, 6), clay(8, 18), grass(6, 7),
    earth(4, 37), sand(5, 5), clay(7, 15), grass(5, 9), earth(5, 30),
  ]
}

// Distances along the ground. A ball that rolls back past 0 is gone.
pub data Course { ground: Ground, start: F64, hollow_from: F64, hollow_to: F64 }

fn lay_out(hill: Hill) -> Course {
  foot: List<Run> = [earth(2, 12), grass(7, 0)]
  hollow: List<Run> = [earth(1.5, -9), sand(3, 0), earth(1.5, 16)]
  far_side: List<Run> = [earth(6, -32)]
  ascent = foot + slopes(hill) + [earth(0, 0)]
  Course {
    ground: Ground(ascent + hollow + far_side),
    start: 8.0,
    hollow_from: Ground(ascent).length,
    hollow_to: Ground(ascent + hollow).length,
  }
}

const courses: List<Course> = Hill.all.map(hill => lay_out(hill))

pub fn Hill.course(self) -> read Course { courses[Int(self)] }

// Its name in a link or a file's name.
pub fn Hill.slug(self) -> Text { @name.replace("_", "-") }

pub fn Hill.next(self) -> Hill? { Hill.all.get(Int(self) + 1) }

pub fn Course.foot(self) -> Spot { @ground.at(@start) }

// The middle of the hollow, where the beetle has her burrow.
pub fn Course.burrow(self) -> Spot { @ground.at((@hollow_from + @hollow_to) / 2.0) }

pub fn Course.is_in_hollow(self, spot: Spot) -> Bool { @hollow_from <= spot.distance <= @hollow_to }

pub fn Course.is_past_hollow(self, spot: Spot) -> Bool { spot.distance > @hollow_to }
