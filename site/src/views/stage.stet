// The canvas that shows the sky, and the loop that draws it.
import browser
import extra/zoomable/buttons
import ../game
import ../paint/area { Area }
import ../paint/camera { Camera, Lens }
import ../paint/marks
import ../paint/pen { Pen }
import ../paint/plan { Plan }
import ../paint/rings
import ../paint/sky
import ../paint/still { Still }
import ../paint/stream { Flashes }
import ../rules/physics
import ../rules/vector { Vector }
import ../words
import ./hands
import ./playback { Playback }
import ./verdict { Verdict }

// By this hour the first pass is over, and the camera has mostly drawn back. Before it, marks would
// clutter the close view of a moon that's coming apart.
const first_marked_hour = 20

live planned = Plan(game.launch)

// This is only read, and so only worked out, when a week has finished.
live result = Still.of(game.specks)

// With reduced motion, the finished sky stands still at the moment that its portrait shows.
live resting_time = if game.phase == :finished { @result.best_time() } else { 0.0 }

var eye = camera.aiming
var flashes = Flashes()

// These turn the moon that's waiting to be sent, and the ring that it has become.
var seconds_shown = 0.0
var moon_angle = 0.0
var ring_time = 0.0

fn animate(canvas: HTMLCanvasElement) {
  context = canvas.get_context("2d", alpha: false) else return
  var last_frame = await Window.next_frame()
  loop {
    now = await Window.next_frame()
    advance(min(now - last_frame, 250.0) / 1000.0)
    last_frame = now
    paint(context, Lens(@eye, pen.fit(context)))
  }
}

fn advance(seconds: F64) {
  @eye = @eye.eased(camera_goal(), seconds)
  if hands.steered is some(view) { @eye = Camera { ..view, tilt: @eye.tilt } }

  // Flashes age even where they aren't painted, so a second week doesn't begin with old ones.
  match game.scene {
    :aiming_first => @flashes.follow([], seconds)
    :aiming_second(aimed_at) => @flashes.follow(aimed_at.rocks, seconds)
    :flying(flight) | :finished(flight) => @flashes.follow(flight.rocks, seconds)
  }

  if game.phase != :finished { @ring_time = 0.0 }
  if Window.matches_media("(prefers-reduced-motion)") {
    @ring_time = @resting_time
    return
  }

  @seconds_shown += seconds
  @moon_angle += game.launch.spin_rate() * 3.0 * seconds
  @ring_time += 0.7 * seconds
}

fn camera_goal() -> Camera {
  match game.scene {
    :aiming_first => camera.aiming
    :aiming_second(aimed_at) => camera.aiming_among(aimed_at.rocks)
    :flying(flight) => camera.following(flight.rocks, flight.hour())
    :finished(_) => @result.camera()
  }
}

fn paint(context: Pen, lens: Lens) {
  planet = game.order.planet
  sky.paint_space(context, lens.size, planet)
  match game.scene {
    :aiming_first => {
      sky.paint_planet(context, lens, planet)
      @planned.paint(context, lens, @seconds_shown, @moon_angle)
    }
    :aiming_second(aimed_at) => {
      sky.paint_planet(context, lens, planet)
      stream.paint_rocks(context, lens, aimed_at.rocks, game.specks, 0.0)
      @planned.paint(context, lens, @seconds_shown, @moon_angle)
      taken = words_over_the_sky() + @planned.areas(lens)
      marks.paint(context, marks.while_aiming(lens, aimed_at.rocks, game.specks, taken))
    }
    :flying(flight) => {
      sky.paint_planet(context, lens, planet)
      ahead = game.step_due * physics.step_time
      stream.paint_rocks(context, lens, flight.rocks, game.specks, ahead)
      if flight.hour() >= first_marked_hour {
        marks.paint(context, marks.in_flight(lens, flight.rocks, game.specks, ahead))
      }

      @flashes.paint(context, lens, flight.rocks)
    }
    :finished(_) => rings.paint(context, lens, planet, @result, @eye.tilt, @ring_time)
  }
}

// Where the styles have put the tip and the counts. The canvas starts at the stage's corner.
fn words_over_the_sky() -> List<Area> {
  document.query_selector_all(".stage > p").map(line => {
    half = Vector { x: F64(line.offset_width), y: F64(line.offset_height) } / 2.0
    Area { center: Vector { x: F64(line.offset_left), y: F64(line.offset_top) } + half, half }
  })
}

pub view Stage() {
  <section class="stage" class.aiming={game.phase == :aiming} aria-label="The sky">
    <canvas
      id="sky"
      class.grab={hands.can_grab}
      role="img"
      aria-label={@description}
      tabindex={if game.phase == :aiming { none } else { some(0) }}
      on.mount={await animate(element)}
      on.pointerdown={hands.press(event, @eye, @planned)}
      on.pointermove={hands.move(event, @eye, @planned)}
      on.pointerup={hands.lift(event)}
      on.pointercancel={hands.cancel(event)}
      on.keydown={hands.press_key(event, @eye, sky_size())}
      on.wheel={hands.turn_wheel(event, @eye)}
    ></canvas>
    <Verdict/>
    if game.phase == :aiming {
      <p class="tip">
        if game.is_second_moon {
          "The sky stands still while you aim the second moon."
        } else {
          "Pass close enough, and the tide will pull the moon into a ring. Drag the gold knobs to aim."
        }
      </p>
      if game.is_second_moon {
        <p class="counts" role="status">{words.tally(game.census)}</p>
      }
    } else {
      <div class="zoom">
        <buttons.Buttons
          can_zoom_in={hands.steered.map(view => view.can_zoom_in()) else true}
          can_zoom_out={true}
          on.zoom={hands.zoom(value, @eye)}
        />
      </div>
    }
    if game.phase == :flying { <Playback/> }
  </section>
}

fn sky_size() -> Vector {
  canvas = document.element("canvas#sky")
  Vector { x: F64(canvas.client_width), y: F64(canvas.client_height) }
}

live description = {
  (moon, planet) = (game.launch.moon.label, game.order.planet.label)
  match game.scene {
    :aiming_first => "{moon}'s path past {planet}"
    :aiming_second(_) =>
      "{moon}'s path past {planet}. The first moon left {words.tally(game.census)}."
    :flying(_) => "{moon} in flight round {planet}"
    :finished(_) => words.caption(game.census)
  }
}
