// The browser's copy of the climb, which all its tabs share. It isn't a slot, which would leave an
// older copy behind when a save fails, and so give a kick back.
import json
import ./resuming { Kept }

pub const key = "climb"

// What was stored when this tab last looked.
var seen: Text? = stored()

// Whether the last thing that this tab had to keep wasn't kept.
pub var has_failed = false

fn stored() -> Text? { Storage.get(:local, key) }

// What can't be read counts as no climb.
pub fn kept() -> Kept? { json.try_decode<Kept>(try @seen) }

// Returns whether another tab has changed it.
pub fn look_again() -> Bool {
  now = stored()
  has_changed = now != @seen
  @seen = now
  if has_changed { @has_failed = false }
  has_changed
}

// This never writes over what it hasn't seen, which may be a later kick.
pub fn keep(kept: Kept?) {
  @has_failed = stored() != @seen
  if @has_failed { return }
  @has_failed = not Storage.set(:local, key, kept.map(it => json.encode(it)))
  if @has_failed { _ = Storage.set(:local, key, none) }
  @seen = stored()
}
