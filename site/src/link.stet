// A climb as the part of an address after its #, such as climb=dunes/315.100.48/15.100.88/….
import ./ball { Strength }
import ./climb { Climb, Shot, climb_of, is_record_of }
import ./hills { Hill }
import ./pebble { Degrees, Percent }
import ./round { Round }

const prefix = "climb="

// This tells a climb that isn't over from a link that was cut short. It comes last, so any cut
// takes it off.
const so_far = "/so-far"

pub fn is_link(fragment: Str) -> Bool { fragment.starts_with(prefix) }

pub fn to(round: Round) -> Text {
  kicks = write(climb_of(round))
  if round.is_over() { kicks } else { kicks + so_far }
}

fn write(climb: Climb) -> Text {
  kicks = climb.shots.map(shot => "/{shot.bearing}.{shot.offset}.{shot.strength}")
  "{prefix}{climb.hill.slug()}{kicks.join("")}"
}

// The round that a link ends with, or none unless it's over exactly when the link says that it is.
pub fn open(fragment: Str) -> Round? {
  claim if result is some(round) {
    if fragment.strip_suffix(so_far) is some(kicks) {
      round.is_between_kicks() and parse(kicks) is some(climb) and is_record_of(climb, round)
    } else {
      round.is_over() and parse(fragment) is some(climb) and is_record_of(climb, round)
    }
  }

  unfinished = fragment.strip_suffix(so_far)
  round = try (try parse(unfinished else fragment)).played()
  if round.is_over() == (unfinished is none) { round } else { none }
}

fn parse(fragment: Str) -> Climb? {
  parts = (try fragment.strip_prefix(prefix)).split('/').list()
  hill = try Hill.all.first_where(hill => hill.slug() == parts[0])
  var shots = List<Shot>()
  for part in parts[1..] { shots.push(try parse_shot(part)) }
  Climb { hill, shots }
}

fn parse_shot(text: Str) -> Shot? {
  [bearing, offset, strength] = text.split('.').list() else return none
  Shot {
    bearing: try Degrees.of(try bearing.parse_digits(10)),
    offset: try Percent.of(try offset.parse_digits(10)),
    strength: try Strength.of(try strength.parse_digits(10)),
  }
}
