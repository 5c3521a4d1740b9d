// The launch that the player is planning, and the flight that comes of it.
import ./album
import ./progress
import ./rules/census { Census, Speck }
import ./rules/flight { Flight, hours_in_flight }
import ./rules/launch { Launch, steps_per_hour }
import ./rules/order { Order }
import ./rules/portrait { Portrait }

pub type Phase = aiming | flying | finished

pub table Pace | label: Str | factor: F64 {
  slow         | "Slow"     | 0.25
  normal       | "Normal"   | 1.0
  fast         | "Fast"     | 3.0
}

pub var order = Order.first_ring
pub var launch = Launch { moon: :pearl, height: 60, speed: 80, spin: 0 }
pub var phase = Phase.aiming
pub var pace = Pace.normal
pub var is_paused = false
pub var is_skipping = false

// The latest flight. It changes at every frame, so views use `specks` and `hour` instead.
pub var flight: Flight? = none
pub var specks: List<Speck> = []
pub var hour = 0
pub live census = Census.of(@specks)
pub live is_filled = @phase == :finished and @order.is_filled_by(@census)

pub var portrait: Portrait? = none

// How each order's latest flight came out, to show while the next is planned.
pub var last_tries = Map<Order, Census>()

// The part of a step that's due but not yet taken. Drawing it keeps slow motion smooth.
pub var step_due = 0.0

// What's flown and judged is the launch that the page shows, and only a whole week is judged.
tested claim if @phase != :aiming { @flight?.launch == @launch }
tested claim if @phase == :finished { @flight is some(flown) and flown.is_over() }

// Changing to another order calls off any flight, so none is judged by an order it wasn't sent for.
pub fn choose(chosen: Order) {
  if chosen == @order { return }
  @order = chosen
  @phase = :aiming
}

pub fn aim(chosen: Launch) {
  if @phase == :aiming { @launch = chosen }
}

pub fn set_up(chosen: Order, planned: Launch) {
  @order = chosen
  @launch = planned
  @phase = :aiming
}

pub fn send_moon() {
  if @phase != :aiming { return }
  fresh = Flight(@launch)
  @specks = fresh.specks()
  @flight = fresh
  @hour = 0
  @step_due = 0.0
  @is_paused = false
  @is_skipping = false
  @phase = :flying
}

pub fn aim_again() { @phase = :aiming }
pub fn toggle_pause() { @is_paused = not @is_paused }
pub fn set_pace(chosen: Pace) { @pace = chosen }

pub fn skip_to_end() {
  @is_paused = false
  @is_skipping = true
}

// The pace only decides how many steps a frame takes, so it can't change how a flight turns out.
task fly {
  run while @phase == :flying and not @is_paused

  var last_frame = await Window.next_frame()
  while @phase == :flying {
    now = await Window.next_frame()

    // A hidden tab gets no frames, so a long gap counts as a short one.
    seconds = min(now - last_frame, 100.0) / 1000.0
    last_frame = now
    @step_due += seconds * hours_per_second() * F64(steps_per_hour)
    take_due_steps()
  }
}

// The first pass goes by slowly, and the days of settling that follow go faster.
fn hours_per_second() -> F64 {
  if @is_skipping { return 70.0 }
  (F64(@hour) / 9.0).clamp(2.2, 6.5) * @pace.factor
}

fn take_due_steps() {
  if edit @flight is some(flight) {
    while @step_due >= 1.0 {
      flight.step()
      @step_due -= 1.0
    }

    if flight.hour() != @hour {
      @hour = flight.hour()
      @specks = flight.specks()
    }
  }

  if @hour == hours_in_flight { finish() }
}

fn finish() {
  @phase = :finished
  taken = Portrait { order: @order, launch: @launch, specks: @specks, taken: Clock.now() }
  @portrait = taken
  album.keep(taken)
  @last_tries[@order] = @census
  if taken.order.is_filled_by(taken.census()) { progress.mark_filled(taken) }
}
