// The canvas that shows the sky, and the loop that draws it.
import browser
import ../game
import ../paint/camera { Camera, Lens }
import ../paint/pen { Pen }
import ../paint/plan { Plan }
import ../paint/sky
import ../paint/stream { Flashes }
import ../rules/physics
import ./playback { Playback }
import ./verdict { Verdict }

live planned = Plan(game.launch)

// What carries over from one frame to the next.
data Scene { camera: Camera, flashes: Flashes, seconds: F64 = 0.0, moon_angle: F64 = 0.0 }

fn animate(canvas: HTMLCanvasElement) {
  context = canvas.get_context("2d", alpha: false) else return
  var scene = Scene { camera: camera.aiming, flashes: Flashes() }
  var last_frame = await Window.next_frame()
  loop {
    now = await Window.next_frame()
    scene.advance(min(now - last_frame, 250.0) / 1000.0)
    last_frame = now
    scene.paint(context, Lens(scene.camera, pen.fit(context)))
  }
}

fn Scene.advance(edit self, seconds: F64) {
  @seconds += seconds
  @moon_angle += game.launch.spin_rate() * 3.0 * seconds
  @camera = @camera.eased(camera_goal(), seconds)
  if game.flight is some(flight) { @flashes.follow(flight.rocks, seconds) }
}

fn camera_goal() -> Camera {
  if game.phase != :aiming and game.flight is some(flight) {
    return camera.following(flight.rocks, flight.hour())
  }

  camera.aiming
}

fn Scene.paint(self, context: Pen, lens: Lens) {
  sky.paint_space(context, lens.size, game.order.planet)
  sky.paint_planet(context, lens, game.order.planet)
  if game.phase == :aiming {
    paint_plan(context, lens, @seconds, @moon_angle)
  } else if game.flight is some(flight) {
    ahead = game.step_due * physics.step_time
    stream.paint_rocks(context, lens, flight.rocks, game.specks, ahead)
    if game.hour >= 20 {
      stream.mark_moonlets(context, lens, flight.rocks, game.specks, ahead)
    }

    @flashes.paint(context, lens, flight.rocks)
  }
}

fn paint_plan(context: Pen, lens: Lens, seconds: F64, moon_angle: F64) {
  @planned.paint(context, lens, seconds, moon_angle)
}

pub view Stage() {
  <section class="stage" aria-label="The sky">
    <canvas
      id="sky"
      role="img"
      aria-label="The planet and the moon"
      on.mount={await animate(element)}
    ></canvas>
    <Verdict/>
    if game.phase == :flying { <Playback/> }
  </section>
}
