// The buttons in the sky, for watching a climb or looking back over this one.
import ./open_tracing
import ./referee
import ./sound
import ./watching

pub view SkyButtons() {
  if watching.is_on {
    if open_tracing.which is not none { return }
    <SkyButton label="Skip to the end" on.press={watching.skip_to_end()}/>
    <SkyButton label="Stop watching" on.press={watching.stop()}/>
  } else if referee.round.phase is not :rolling(_) and referee.best_win is some(win) {
    <SkyButton
      label="Watch your best"
      on.press={
        sound.wake()
        watching.begin(win)
      }
    />
  }
  if open_tracing.can_look_back {
    <SkyButton label="Tracing so far" on.press={open_tracing.look_back()}/>
  }
}

// As in the header, Space presses it only if the keyboard has given it the focus.
view SkyButton(label: Str, on.press) {
  <button on.click={on.press()} on.mousedown={event.prevent_default()}>{label}</button>
}
