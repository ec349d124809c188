// The canvas that shows the hill.
import browser
import ./camera { Camera }
import ./frame_loop
import ./game
import ./paint/backdrop { paint_backdrop }
import ./paint/beetle { paint_beetle, paint_starlight }
import ./paint/details { paint_dust, paint_grit, paint_hollow, paint_plants }
import ./paint/dung { paint_ball }
import ./paint/guides { paint_perches, paint_preview, paint_pull, paint_trail }
import ./paint/map { paint_map }
import ./paint/pen { Pen, fitted_pen, in_radii }
import ./paint/terrain { paint_ground }
import ./paint/theme { theme_of }
import ./parking { perches }
import ./pull_input
import ./roll { preview }
import ./vector { Vector }

live course = game.round.hill.course()
live held = game.round.held

live foretold = preview(@held, game.strength, @course)

// A hop or a skid moves every perch, so they're found from where the preview leaves the ball.
live perches_ahead = perches(@foretold.ball, @course.ground).filter(perch => {
  @held.under.distance + 0.5 < perch.spot.distance <= @course.hollow_to
})

pub view Scene() {
  <canvas
    id="scene"
    class="scene"
    tabindex="-1"
    role="img"
    aria-label="The hill, with the beetle and her ball"
    on.mount={await animate(element)}
    on.pointerdown={pull_input.begin(event)}
    on.pointermove={pull_input.move(event)}
    on.pointerup={pull_input.release(event)}
    on.pointercancel={pull_input.cancel()}
  ></canvas>
}

// With the focus on the hill, Space kicks and doesn't press the last button again.
pub action focus_on_hill() {
  restart if running

  await next_draw()
  Window.focus("scene")
}

fn animate(canvas: HTMLCanvasElement) {
  loop {
    if fitted_pen(canvas) is some(pen) {
      (width, height) = (F64(canvas.client_width), F64(canvas.client_height))
      paint(pen, Camera {
        focus: frame_loop.stage.focus,
        lead: frame_loop.stage.lead,
        width,
        height,
      })
    }

    _ = await Window.next_frame()
  }
}

fn paint(pen: Pen, camera: Camera) {
  theme = theme_of(game.round.hill)
  stage = frame_loop.stage
  spots = stage.spots.filter(spot => camera.may_show(spot.point))
  paint_backdrop(pen, camera, theme, stage.time)
  in_radii(pen, camera.to_screen(Vector {}), camera.scale(), () => {
    if theme is :dusk | :night { paint_starlight(pen, stage.beetle) }
    paint_plants(pen, spots, stage.time)
    paint_ground(pen, spots, theme)
    paint_grit(pen, spots)
    paint_hollow(pen, @course, stage.time)
    paint_trail(pen, game.round)
    paint_ball(pen, stage.ball)
    paint_dust(pen, stage.dust)
    if game.round.phase is :aiming and stage.carry is none {
      paint_perches(pen, @perches_ahead)
      paint_preview(pen, @foretold.path)
    }

    paint_beetle(pen, stage.beetle, stage.ball, stage.time)
  })

  paint_map(pen, camera, @course, stage.ball)
  if pull_input.pull is some(pull) { paint_pull(pen, pull) }
}
