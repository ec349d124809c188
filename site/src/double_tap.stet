// The first half of a double tap can close something, and leave the second to land on whatever that
// covered. So for a moment after any closing, a press in the same place is dropped.
import browser
import ./vector { Vector, xy }

// A second tap can come 0.6 seconds after the first, and the place has to work again after 1.
const pause = 800ms

// The same place is within this many pixels.
const reach = 30.0

// A tap or click on a dialog or a notice, which is taken to have closed that `box` if it has gone.
data Tap { place: Vector, box: Element }

// The oldest is first.
var recent_taps: List<Tap> = []

// A press is judged as it begins, and is dropped whole however long it's held.
var is_dropping = false

// These hear each event before any handler does.
task drop_second_taps {
  window.on_pointerdown(event => judge(event), capture: true)
  window.on_touchstart(event => drop(event), capture: true, passive: false)
  window.on_mousedown(event => drop(event), capture: true)
  window.on_click(event => hear_click(event), capture: true)
}

fn place_of(event: MouseEvent) -> Vector { xy(event.client_x, event.client_y) }

fn judge(event: MouseEvent) {
  @is_dropping = @recent_taps.any(tap => {
    not tap.box.is_connected and (tap.place - place_of(event)).length() <= reach
  })

  drop(event)
}

fn hear_click(click: MouseEvent) {
  // A click that has no count was made by a key.
  if click.detail == 0 { return }
  if @is_dropping { return drop(click) }
  box = click.target_element?.closest(".toast, dialog") else return
  remember(Tap { place: place_of(click), box })
}

fn drop(event: Event) {
  if not @is_dropping { return }
  event.prevent_default()
  event.stop_propagation()
}

action remember(tap: Tap) {
  overlap if running

  @recent_taps.push(tap)
  await sleep(pause)
  _ = @recent_taps.remove(0)
}
