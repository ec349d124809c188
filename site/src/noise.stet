// A number from 0 up to 1 that looks random, but is the same each time for the same arguments. It
// scatters the scenery, so that none of that has to be stored.
pub fn noise(index: Int, salt: Int) -> F64 {
  ((F64(index) * 12.9898 + F64(salt) * 78.233).sin() * 43758.5453).floor_mod(1.0)
}
