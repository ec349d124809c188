// The hills are climbed in the course of one day, and each has its own light.
import ../hills { Hill }

// `sun` is the sun's height, from 0 at the horizon to 1.
pub table Theme | zenith: Str | horizon: Str | far: Str  | near: Str | soil: Str | sun: F64 {
  dawn          | "#7fa3c9"   | "#ffdcb0"    | "#d9aea3" | "#b48c86" | "#7a4a30" | 0.2
  morning       | "#62aede"   | "#eaf3d8"    | "#b4cdb4" | "#8fb088" | "#7d5130" | 0.6
  noon          | "#4b9fd6"   | "#d5f0ee"    | "#9cc8c4" | "#6ea89a" | "#6d4a34" | 0.85
  afternoon     | "#79a9c4"   | "#ffe6ae"    | "#efbb85" | "#dc9460" | "#93452a" | 0.55
  dusk          | "#46407e"   | "#ff9f62"    | "#b8626b" | "#7c4460" | "#553130" | 0.1
  night         | "#090d2a"   | "#34427c"    | "#232c5c" | "#171d42" | "#382c3c" | 0.0
}

pub table theme_of(hill: Hill) -> Theme {
  :first_rise => :dawn
  :terraces   => :morning
  :waterhole  => :noon
  :dunes      => :afternoon
  :kopje      => :dusk
  :star_ridge => :night
}
