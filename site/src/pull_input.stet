// The pull that's under way on the hill: how it begins, how it kicks, and all that gives it up.
import browser
import ./ball { Strength }
import ./game
import ./pull { Pull }
import ./vector { xy }

pub var pull: Pull? = none

// This is none unless there's a pull, and it's long enough to kick.
pub live strength: Strength? = @pull?.strength()

pub fn begin(event: PointerEvent) {
  if not game.is_aiming or event.button != 0 or @pull is not none { return }
  at = xy(event.x, event.y)
  @pull = Pull { pointer: event.id, from: at, to: at, width: event.width }
}

pub fn move(event: PointerEvent) {
  if edit @pull is some(pull) and pull.pointer == event.id { pull.to = xy(event.x, event.y) }
}

pub fn release(event: PointerEvent) {
  if @pull?.pointer != some(event.id) { return }
  if @strength is not none { game.kick() }
  cancel()
}

// Besides the tasks below, this is called on Escape, on an interrupted touch and for a new round.
pub fn cancel() { @pull = none }

tested claim @pull is none or game.is_aiming

// The aiming ends with a kick, the tracing so far or a climb that's watched.
task cancel_when_aiming_ends {
  run while not game.is_aiming

  cancel()
}

// A button that's let go in another window may never be reported.
task cancel_on_leaving {
  loop {
    await Window.wait_for(["blur"])
    cancel()
  }
}

// A pull is made by one finger alone, though another may work the close-up or a slider. The browser
// tells of a touch just after its pointerdown, so this also ends a pull that a later finger began.
task cancel_on_second_finger {
  window.on_touchstart(event => if event.touches.count(is_free) > 1 { cancel() }, capture: true)
}

fn is_free(finger: Touch) -> Bool {
  finger.target.as<Element>()?.matches(".packer, input") != some(true)
}
