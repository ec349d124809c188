// The browser's copy of the climb. It isn't a slot, which would leave an older copy behind when a
// save fails, and so give a kick back.
import json
import ./keeping { Kept }

const key = "climb"

// Whether the last thing that this tab had to keep was refused.
pub var has_failed = false

// What can't be read counts as no climb.
pub fn kept() -> Kept? { json.try_decode<Kept>(try Storage.get(:local, key)) }

pub fn keep(kept: Kept?) {
  @has_failed = not Storage.set(:local, key, kept.map(it => json.encode(it)))
  if @has_failed { _ = Storage.set(:local, key, none) }
}
