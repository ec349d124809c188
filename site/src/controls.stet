// The controls under the hill.
import ./game
import ./open_tracing
import ./packer { Packer }
import ./round { kicks_allowed }
import ./words

pub view Controls() {
  <section class="controls" aria-label="Controls">
    <Packer/>
    <PebbleSliders/>
    <KickControls/>
  </section>
}

view PebbleSliders() {
  live offset = game.round.held.pebble.offset
  live bearing = game.round.ball().pebble_bearing()

  <fieldset class="pebble" disabled={not game.is_aiming}>
    <legend>"Pack the pebble"</legend>
    <Slider
      label="Direction"
      unit="°"
      low={0}
      high={359}
      amount={@bearing}
      on.slide={game.pack(@offset, value)}
    />
    <Slider
      label="Off center"
      unit="%"
      low={0}
      high={100}
      amount={@offset}
      on.slide={game.pack(value, @bearing)}
    />
  </fieldset>
}

view KickControls() {
  <div class="kicking">
    <fieldset disabled={not game.is_aiming}>
      <legend>"Wind up"</legend>
      <Slider
        label="Strength"
        unit=""
        low={1}
        high={100}
        amount={game.strength}
        on.slide={game.set_strength(value)}
      />
    </fieldset>
    <KicksLeft/>
  </div>
  if game.round.is_over() {
    <button class="primary kick over" on.click={open_tracing.show()}>"See the tracing"</button>
  } else {
    <button id="kick" class="primary kick" disabled={not game.is_aiming} on.click={game.kick()}>
      "Kick"
    </button>
  }
}

view KicksLeft() {
  <p class="kicks-left">
    <span class="pips" aria-hidden="true">
      for number in 0..kicks_allowed { <i class.spent={number >= game.round.kicks_left}></i> }
    </span>
    <span>"{words.kicks(game.round.kicks_left)} left"</span>
  </p>
}

// A slider that has the focus keeps the arrow keys for itself.
view Slider(label: Str, unit: Str, low: Int, high: Int, amount: Int, on.slide: Int) {
  <label class="slider">
    <span>{label}</span>
    <span class="amount" aria-hidden="true">"{amount}{unit}"</span>
    <input
      type="range"
      aria-label={label}
      min={low}
      max={high}
      value={amount}
      on.input={on.slide(value)}
      on.keydown={if event.key.starts_with("Arrow") { event.stop_propagation() }}
    />
  </label>
}
