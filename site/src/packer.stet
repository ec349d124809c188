// The close-up in which the player drags the pebble, and sees the ball's balance and grip.
import browser
import ./frame_loop
import ./game
import ./paint/cutaway { paint_cutaway }
import ./paint/pen { fitted_pen, in_radii }
import ./parking { has_grip, is_balanced }
import ./pebble
import ./vector { xy }
import ./words

// Where the ball's center is in the square canvas, and its radius, as shares of a side.
const center = xy(0.5, 0.45)
const radius = 0.4

pub view Packer() {
  var held_by: Int? = none
  live ball = game.round.ball()

  fn drag(event: PointerEvent) {
    if @held_by != some(event.id) { return }
    from_center = (xy(event.x, event.y) / event.width - center) / radius
    (offset, bearing) = pebble.nearest_place(xy(from_center.x, -from_center.y))
    game.pack(offset, bearing)
  }

  fn let_go(event: PointerEvent) {
    if @held_by == some(event.id) { @held_by = none }
  }

  <canvas
    class="packer"
    class.locked={not game.is_aiming}
    role="img"
    aria-label="The ball, cut in half. Drag the pebble here."
    on.mount={await animate(element)}
    on.pointerdown={
      if game.is_aiming and event.button == 0 and @held_by is none { @held_by = event.id }
      drag(event)
    }
    on.pointermove={drag(event)}
    on.pointerup={let_go(event)}
    on.pointercancel={let_go(event)}
  ></canvas>
  <dl class="checks">
    <div class.met={is_balanced(@ball)}><dt>"Balance"</dt><dd>{words.balance(@ball)}</dd></div>
    <div class.met={@ball.is_touching() and has_grip(@ball.under)}>
      <dt>"Grip"</dt>
      <dd>{words.grip(@ball)}</dd>
    </div>
  </dl>
}

fn animate(canvas: HTMLCanvasElement) {
  loop {
    if fitted_pen(canvas) is some(pen) {
      side = F64(canvas.client_width)
      pen.clear_rect(0, 0, side, side)
      in_radii(pen, center * side, radius * side, () => paint_cutaway(pen, frame_loop.stage.ball))
    }

    _ = await Window.next_frame()
  }
}
