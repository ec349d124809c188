// A whole climb as the part of an address after its #, such as climb=dunes/315.100.48/15.100.88/….
import ./ball { Strength }
import ./climb { Climb, Shot, is_record_of }
import ./hills { Hill }
import ./pebble { Degrees, Percent }
import ./round { Round }

const prefix = "climb="

pub fn is_link(fragment: Str) -> Bool { fragment.starts_with(prefix) }

pub fn write(climb: Climb) -> Text {
  kicks = climb.shots.map(shot => "/{shot.bearing}.{shot.offset}.{shot.strength}")
  "{prefix}{climb.hill.slug()}{kicks.join("")}"
}

// The round that a link ends with, or none unless its last kick ends the climb.
pub fn open(fragment: Str) -> Round? {
  claim if result is some(round) {
    round.is_over() and parse(fragment) is some(climb) and is_record_of(climb, round)
  }

  round = try (try parse(fragment)).played()
  if round.is_over() { round } else { none }
}

fn parse(fragment: Str) -> Climb? {
  parts = (try fragment.strip_prefix(prefix)).split('/').list()
  hill = try Hill.all.first_where(hill => hill.slug() == parts[0])
  var shots = List<Shot>()
  for part in parts[1..] { shots.push(try parse_shot(part)) }
  Climb { hill, shots }
}

fn parse_shot(text: Str) -> Shot? {
  [bearing, offset, strength] = text.split('.').list() else return none
  Shot {
    bearing: try Degrees.of(try bearing.parse_digits(10)),
    offset: try Percent.of(try offset.parse_digits(10)),
    strength: try Strength.of(try strength.parse_digits(10)),
  }
}
