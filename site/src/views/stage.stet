// The canvas that shows the sky, and the loop that draws it.
import browser
import ../game
import ../paint/camera { Lens }
import ../paint/pen
import ../paint/plan { Plan }
import ../paint/sky

live planned = Plan(game.launch)

fn animate(canvas: HTMLCanvasElement) {
  context = canvas.get_context("2d", alpha: false) else return
  var last_frame = await Window.next_frame(), moon_angle = 0.0
  loop {
    now = await Window.next_frame()
    seconds = min(now - last_frame, 250.0) / 1000.0
    last_frame = now
    moon_angle += game.launch.spin_rate() * 3.0 * seconds
    lens = Lens(camera.aiming, pen.fit(context))
    sky.paint_space(context, lens.size, :tansy)
    sky.paint_planet(context, lens, :tansy)
    @planned.paint(context, lens, now / 1000.0, moon_angle)
  }
}

pub view Stage() {
  <section class="stage" aria-label="The sky">
    <canvas
      id="sky"
      role="img"
      aria-label="The moon's path past the planet"
      on.mount={await animate(element)}
    ></canvas>
  </section>
}
