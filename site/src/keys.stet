// Playing by the keyboard.
import browser
import widgets/shortcuts { Command }
import ./game
import ./pull_input
import ./referee

pub type Move = turn(Int) | shift(Int) | wind(Int) | kick | cancel

pub const commands: List<Command<Move>> = [
  Command { id: :turn(-5), label: "Turn the pebble back", keys: "left" },
  Command { id: :turn(5), label: "Turn the pebble forward", keys: "right" },
  Command { id: :shift(-10), label: "Move the pebble in", keys: "i" },
  Command { id: :shift(10), label: "Move the pebble out", keys: "o" },
  Command { id: :wind(2), label: "Stronger", keys: "up" },
  Command { id: :wind(-2), label: "Weaker", keys: "down" },
  Command { id: :kick, label: "Kick", keys: "space" },
  Command { id: :cancel, label: "Give up a pull", keys: "escape" },
]

var listener = shortcuts.Listener()

// Space is left to the button that has the focus. Kick isn't left it, or a key that was still held
// down from the last kick could press that again.
fn presses_a_button(event: KeyEvent) -> Bool {
  focused = browser.event_of(event.handle)?.target_element else return false
  event.key == " " and focused.matches("button:not(#kick)")
}

pub fn press(event: KeyEvent) {
  if presses_a_button(event) { return }
  move = @listener.press(event, commands) else return
  (offset, bearing) = (referee.round.held.pebble.offset, referee.round.held.pebble_bearing())
  match move {
    :turn(degrees) => game.pack(offset, (bearing + degrees).floor_mod(360))
    :shift(percent) => game.pack((offset + percent).clamp(0, 100), bearing)
    :wind(amount) => game.set_strength((game.strength + amount).clamp(1, 100))

    // A key that's held down would otherwise spend one kick after another.
    :kick => if not event.repeat { game.kick() }
    :cancel => pull_input.cancel()
  }
}
