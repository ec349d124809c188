// The canvas that shows the hill.
import browser
import ./camera { Camera }
import ./game
import ./paint/backdrop { paint_backdrop }
import ./paint/beetle { paint_beetle }
import ./paint/details { paint_burrow, paint_grit, paint_plants }
import ./paint/dung { paint_ball }
import ./paint/pen { Pen, fitted_pen, in_radii }
import ./paint/terrain { paint_ground }
import ./paint/theme { theme_of }
import ./vector { Vector }

pub view Scene() {
  <canvas
    class="scene"
    role="img"
    aria-label="The hill, with the beetle and her ball"
    on.mount={await animate(element)}
  ></canvas>
}

fn animate(canvas: HTMLCanvasElement) {
  loop {
    if fitted_pen(canvas) is some(pen) {
      (width, height) = (F64(canvas.client_width), F64(canvas.client_height))
      paint(pen, Camera { focus: game.stage.focus, lead: game.stage.lead, width, height })
    }

    _ = await Window.next_frame()
  }
}

fn paint(pen: Pen, camera: Camera) {
  theme = theme_of(game.round.hill)
  spots = game.stage.spots.filter(spot => camera.may_show(spot.point))
  time = game.stage.time
  paint_backdrop(pen, camera, theme, time)
  in_radii(pen, camera.to_screen(Vector {}), camera.scale(), () => {
    paint_plants(pen, spots, time)
    paint_ground(pen, spots, theme)
    paint_grit(pen, spots)
    paint_burrow(pen, game.round.hill.course().burrow(), time)
    paint_ball(pen, game.stage.ball)
    paint_beetle(pen, game.stage.beetle, game.stage.ball, time)
  })
}
