// What the pointer and the keys do in the sky. The pointer drags the plan's two knobs while aiming,
// and otherwise both pan and zoom.
import extra/gestures { Motion }
import ../game
import ../paint/camera { Camera, Lens }
import ../paint/plan { Knob, Plan }
import ../rules/launch { Launch }
import ../rules/vector { Vector }

// The launch from before the drag comes back if the drag is interrupted.
data Grip { knob: Knob, pointer: Int, before: Launch }

var grip: Grip? = none
var pointers = gestures.Pointers.new()
var is_over_knob = false

// The view that the player has chosen, which takes over from the page's own.
pub var steered: Camera? = none

pub live can_grab = game.phase != :aiming or @is_over_knob

// Each phase begins with the page's own view, and with nothing held.
task let_go {
  restart on game.phase, game.is_second_moon

  @steered = none
  @grip = none
}

fn pixel(event: PointerEvent) -> Vector { Vector { x: event.x, y: event.y } }
fn size(event: PointerEvent) -> Vector { Vector { x: event.width, y: event.height } }

pub fn press(event: PointerEvent, eye: Camera, planned: Plan) {
  if game.phase != :aiming {
    @pointers.press(event)
  } else if event.button == 0 and @grip is none {
    knob = planned.knob_at(pixel(event), Lens(eye, size(event))) else return
    @grip = Grip { knob, pointer: event.id, before: game.launch }
  }
}

pub fn move(event: PointerEvent, eye: Camera, planned: Plan) {
  lens = Lens(eye, size(event))
  if @grip is some(held) {
    if held.pointer == event.id {
      game.aim(planned.dragged(held.knob, lens.point(pixel(event))))
    }
  } else if game.phase == :aiming {
    @is_over_knob = planned.knob_at(pixel(event), lens) is not none
  } else if @pointers.move(event) is some(motion) {
    steer(motion, eye, size(event))
  }
}

pub fn lift(event: PointerEvent) {
  @pointers.lift(event)
  if @grip?.pointer == event.id { @grip = none }
}

pub fn cancel(event: PointerEvent) {
  @pointers.cancel(event)
  if @grip is some(held) and held.pointer == event.id {
    game.aim(held.before)
    @grip = none
  }
}

pub fn turn_wheel(event: PointerEvent, eye: Camera) {
  if game.phase == :aiming { return }
  event.prevent_default()
  steer(gestures.wheel(event, always_zooms: true), eye, size(event))
}

pub fn press_key(event: KeyEvent, eye: Camera, canvas: Vector) {
  if game.phase == :aiming { return }
  motion = gestures.key(event, canvas.x, canvas.y) else return
  event.prevent_default()
  if motion.scale == 1.0 { steer(motion, eye, canvas) } else { zoom(motion.scale, eye) }
}

// A factor of 0 hands the camera back to the page.
pub fn zoom(factor: F64, eye: Camera) {
  @steered = if factor == 0.0 { none } else { some((@steered else eye).zoomed(factor)) }
}

fn steer(motion: Motion, eye: Camera, canvas: Vector) {
  to = Vector { x: motion.x, y: motion.y }
  from = to - Vector { x: motion.dx, y: motion.dy }
  @steered = (@steered else eye).dragged(from, to, motion.scale, canvas)
}
