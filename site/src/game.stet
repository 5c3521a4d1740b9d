// The launches that the player is planning, and the flight that comes of them.
import widgets/toasts
import ./album
import ./progress
import ./rules/census { Census, Speck }
import ./rules/flight { Flight, Interlude, hours_in_flight, longest_wait }
import ./rules/launch { Launch, steps_per_hour }
import ./rules/order { Order }
import ./rules/portrait { Portrait }

// Where the game stands. A second moon is aimed at the sky as it will be when its delay is over.
pub type Scene = aiming_first | aiming_second(Interlude) | flying(Flight) | finished(Flight)

// A scene, whichever moon it's for.
pub type Phase = aiming | flying | finished

pub table Pace | label: Str | factor: F64 {
  slow         | "Slow"     | 0.25
  normal       | "Normal"   | 1.0
  fast         | "Fast"     | 3.0
}

pub var order = Order.first_ring
pub var scene = Scene.aiming_first
pub var pace = Pace.normal
pub var is_paused = false
pub var is_skipping = false

// A scene changes at every frame of a flight, so markup reads these, which change less often.
pub live phase: Phase = match @scene {
  :aiming_first | :aiming_second(_) => :aiming
  :flying(_) => :flying
  :finished(_) => :finished
}

pub live is_second_moon = match @scene {
  :aiming_first => false
  :aiming_second(_) => true
  :flying(flight) | :finished(flight) => flight.second is not none
}

pub live sent = @scene.flight().map(flight => (flight.launch, flight.second))
pub live hour = @scene.flight()?.hour() else 0
pub live hours_waited = @scene.flight()?.hours_waited else 0

fn Scene.flight(self) -> read Flight? {
  if self is :flying(flight) | :finished(flight) { flight } else { none }
}

// What the controls remember for each moon. The second has nothing until it's added or set up.
var first_launch = Launch { moon: :pearl, height: 60, speed: 80, spin: 0 }
var second_launch: Launch? = none

// The one that's in the controls now.
pub live launch = if @is_second_moon {
  @second_launch else panic("a second moon was added without a launch")
} else {
  @first_launch
}

// The skies that a second moon can be aimed at, by its delay, from the one that the first week
// left. Each is worked out when it's first needed, and kept so that the slider stays quick.
var skies: List<Interlude> = []

// The scene's rocks at their latest hourly look. They take too long to work out at every frame.
pub var specks: List<Speck> = []
pub live census = Census.of(@specks)
pub live has_result = @phase == :finished and @order.has_result(@is_second_moon)
pub live can_add_moon = @phase == :finished and not @is_second_moon and @order.allows_second_moon()
pub live is_filled = @has_result and @order.is_filled_by(@census)

pub var portrait: Portrait? = none

// How each order's latest flight came out, to show while the next is planned.
pub var last_tries = Map<Order, Census>()

// The part of a step that's due but not yet taken. Drawing it keeps slow motion smooth.
pub var step_due = 0.0

// What's flown and judged is the launches that were chosen, and only a whole week is judged.
tested claim if @sent is some((first, second)) {
  first == @first_launch and (second is none or second == @second_launch)
}

tested claim if @scene is :finished(flight) { flight.is_over() }

// A second moon only goes where it's allowed, and is aimed at the sky that the first one left, as
// it will be when the delay is over.
tested claim @skies.is_empty() != @is_second_moon

tested claim every delay, sky in @skies {
  @order.allows_second_moon() and sky.launch == @first_launch and sky.hours == delay
}

tested claim if @scene is :aiming_second(sky) { @skies.get(@launch.delay)?.rocks == sky.rocks }
tested claim @first_launch.delay == 0

// Changing to another order calls off any flight, so none is judged by an order it wasn't sent for.
pub fn choose(chosen: Order) {
  if chosen == @order { return }
  @order = chosen
  start_over()
}

pub fn aim(chosen: Launch) {
  if @phase != :aiming { return }
  if @is_second_moon { aim_second(chosen) } else { @first_launch = chosen }
}

fn aim_second(second: Launch) {
  @second_launch = second
  if @scene is :aiming_second(shown) and shown.hours == second.delay { return }
  while @skies.size <= second.delay { @skies.push(@skies[@skies.size - 1].delayed(@skies.size)) }

  @specks = @skies[second.delay].specks()
  @scene = :aiming_second(@skies[second.delay])
}

pub fn set_up(chosen: Order, first: Launch, second: Launch?) {
  start_over()
  @order = chosen
  @first_launch = first
  @second_launch = second
}

// A hint's second launch only suits the sky that its first one leaves.
pub live hint_starts_over =
  @is_second_moon and @order.needs_second_moon() and @first_launch != @order.example()

pub fn take_hint() {
  match @order.second_example() {
    none => aim(Launch { ..@order.example(), delay: @launch.delay })
    some(second) if @is_second_moon and not @hint_starts_over => aim(second)
    some(second) => set_up(@order, @order.example(), second)
  }
}

pub fn send_moon() {
  flight = match @scene {
    :aiming_first => Flight(@launch)
    :aiming_second(sky) => sky.with_second(@launch) else {
      toasts.show(
        "Rocks were still in the way after {longest_wait} hours, so the second moon wasn't sent.",
        kind: :warning,
      )

      return
    }
    :flying(_) | :finished(_) => return
  }

  @specks = flight.specks()
  @scene = :flying(flight)
  @step_due = 0.0
  @is_paused = false
  @is_skipping = false
}

// A second launch begins as a copy of the first.
pub fn add_second_moon() {
  if @can_add_moon and @scene is :finished(first_week) {
    @skies = [Interlude(first_week)]
    aim_second(@second_launch else @first_launch)
  }
}

// Goes back to the latest moon's launch.
pub fn aim_again() {
  if @is_second_moon { aim_second(@launch) } else { @scene = :aiming_first }
}

pub fn start_over() {
  @scene = :aiming_first
  @skies = []
}

pub fn toggle_pause() { @is_paused = not @is_paused }
pub fn set_pace(chosen: Pace) { @pace = chosen }

pub fn skip_to_end() {
  @is_paused = false
  @is_skipping = true
}

// The pace only decides how many steps a frame takes, so it can't change how a flight turns out.
task fly {
  run while @phase == :flying and not @is_paused

  var last_frame = await Window.next_frame()
  while @phase == :flying {
    now = await Window.next_frame()

    // A hidden tab gets no frames, so a long gap counts as a short one.
    seconds = min(now - last_frame, 100.0) / 1000.0
    last_frame = now
    @step_due += seconds * hours_per_second() * F64(steps_per_hour)
    take_due_steps()
  }
}

// The first pass goes by slowly, and the days of settling that follow go faster.
fn hours_per_second() -> F64 {
  if @is_skipping { return 70.0 }
  (F64(@hour) / 9.0).clamp(2.2, 6.5) * @pace.factor
}

fn take_due_steps() {
  hour_before = @hour
  if edit @scene is :flying(flight) {
    while @step_due >= 1.0 {
      flight.step()
      @step_due -= 1.0
    }

    if flight.hour() != hour_before { @specks = flight.specks() }
  }

  // The hour is tested first, or the flight would be copied for `finish` at every frame.
  if @hour == hours_in_flight and @scene is :flying(flight) { finish(flight) }
}

fn finish(flight: Flight) {
  @scene = :finished(flight)
  @portrait = none
  if not @has_result { return }
  taken = Portrait {
    order: @order,
    launch: flight.launch,
    second: flight.second,
    specks: @specks,
    taken: Clock.now(),
  }

  @portrait = taken
  album.keep(taken)
  @last_tries[@order] = @census
  if taken.order.is_filled_by(taken.census()) { progress.mark_filled(taken) }
}
